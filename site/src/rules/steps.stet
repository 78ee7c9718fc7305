// The steps that a section's hair can be given.
import json { Json }
import ./scalp { Spot }
import ./weave { Pattern, Weave }

pub const most_passes = 80
pub const least_quarters = 2
pub const most_quarters = 16
pub const most_slack = 50
pub const least_drop = 2
pub const most_drop = 30

pub type Passes = Int where 1 <= it <= most_passes
pub type Quarters = Int where least_quarters <= it <= most_quarters
pub type Slack = Int where 0 <= it <= most_slack
pub type Drop = Int where least_drop <= it <= most_drop

// Slack and drops are in centimeters, and a coil is counted in quarter turns. A Join names other
// sections by their positions. A braid to the ends keeps the passes that were set by hand, for when
// it's unticked.
pub type Step =
  | gather(at: Spot)
  | braid(weave: Weave, passes: Passes)
  | french_braid(weave: Weave, to: Spot)
  | coil(quarters: Quarters)
  | pin(at: Spot, slack: Slack)
  | tie(drop: Drop)
  | join(at: Spot, named: List<Size>)
  | braid_to_ends(weave: Weave, passes_by_hand: Passes)

pub Step is Json

pub table Kind | label: Str     | hint: Str {
  gather       | "Gather"       | "Comb the locks to one spot, and band them there"
  braid        | "Braid"        | "Weave the next length of hair"
  french_braid | "French braid" | "Braid along the scalp, taking in locks on the way"
  coil         | "Coil"         | "Wind the hair, or its braid, into a bun"
  pin          | "Pin"          | "Carry the hair, or its braid, to a spot and fix it there"
  tie          | "Tie"          | "Add a band further down, which leaves a bubble"
  join         | "Join"         | "Band this hair and that of other sections as one bundle"
}

pub fn Step.kind(self) -> Kind {
  match self {
    :gather(_) => :gather
    :braid(_, _) | :braid_to_ends(_, _) => :braid
    :french_braid(_, _) => :french_braid
    :coil(_) => :coil
    :pin(_, _) => :pin
    :tie(_) => :tie
    :join(_, _) => :join
  }
}

// Where on the scalp the step takes the hair, if it takes it anywhere.
pub fn Step.spot(self) -> Spot? {
  match self {
    :gather(spot) | :french_braid(_, spot) | :pin(spot, _) | :join(spot, _) => spot
    else => none
  }
}

pub fn Step.aimed_at(self, spot: Spot) -> Step {
  match self {
    :gather(_) => :gather(spot)
    :french_braid(weave, _) => :french_braid(weave, spot)
    :pin(_, slack) => :pin(spot, slack)
    :join(_, named) => :join(spot, named)
    else => self
  }
}

pub fn Step.named(self) -> List<Size> {
  if self is :join(_, named) { named } else { [] }
}

pub fn Step.naming(self, named: List<Size>) -> Step {
  if self is :join(at, _) { :join(at, named) } else { self }
}

// The names are kept in order, so that the same ticks always make the same step.
pub fn Step.ticked(self, section: Size, is_ticked: Bool) -> Step {
  others = @named().filter(other => other != section)
  @naming(if is_ticked { (others + [section]).sorted() } else { others })
}

// The step once a section has been removed, and the later ones have moved up.
pub fn Step.without(self, section: Size) -> Step {
  claim result == @naming(result.named())
  claim every name: Size {
    result.named().has(name)
      == @named().any(was => was == if name < section { name } else { name + 1 })
  }

  @naming(@named()
    .filter(name => name != section)
    .map(name => if name > section { name - 1 } else { name }))
}

// A weave isn't mirrored, so that both sides keep the sequence that the artist stated. A Join's
// copy names nobody, since its sections are taken.
pub fn Step.mirrored(self) -> Step {
  claim result == match self {
    :gather(at) => :gather(at.mirrored())
    :french_braid(weave, to) => :french_braid(weave, to.mirrored())
    :pin(at, slack) => :pin(at.mirrored(), slack)
    :join(at, _) => :join(at.mirrored(), [])
    :braid(_, _) | :braid_to_ends(_, _) | :coil(_) | :tie(_) => self
  }

  spot = @spot() else return self
  @aimed_at(spot.mirrored()).naming([])
}

// A step to add to the chain of these locks, with settings that will show something at once.
pub fn suggested(kind: Kind, locks: [Int], chain: [Step]) -> Step {
  home = if locks.is_empty() {
    Spot { across: 0, back: 50 }
  } else {
    scalp.middle(locks).nearest_spot()
  }

  last = chain.filter_map(step => step.spot()).last() else home
  classic = Pattern.classic.weave()

  // A pin after a coil goes at the foot of the bun.
  reach = if chain.last()?.kind() == some(:coil) { 16 } else { 30 }
  match kind {
    :gather => :gather(home)
    :braid => :braid(classic, 12)
    :french_braid => :french_braid(classic, Spot { ..home, back: min(home.back + 45, 95) })
    :coil => :coil(6)
    :pin => :pin(
      Spot { ..last, back: if last.back > 60 { last.back - reach } else { last.back + reach } },
      0,
    )
    :tie => :tie(8)
    :join => :join(Spot { across: 0, back: 90 }, [])
  }
}
