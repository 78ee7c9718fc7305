import ../helpers/random_styles { random_french, random_joins, random_ticks }
import ../helpers/styles { add_steps, alone, halves, join_at_nape, spot }
import ../rules/scalp { Spot }
import ../rules/steps { Step }
import ../rules/style { Chain, Section }
import ../rules/weave { Pattern }

const classic = Pattern.classic.weave()
const dutch = Pattern.dutch.weave()
const rope = Pattern.rope.weave()
const to_ends = Step.braid_to_ends(classic, 12)

fn remedies(hair: Hair, section: Size) -> List<Remedy> {
  offers(hair, route.routes(hair), section).map(offer => offer.remedy)
}

fn whole_head(length: Centimeters, steps: [Step]) -> Hair {
  var hair = Hair(length)
  add_steps(edit hair, 0, steps)
  hair
}

// A step that was listed with passes isn't finished by being left with none.
fn finishes(hair: Hair, before: Route, step: Size) -> Bool {
  after = route.route(hair, before.section)
  after.has_finished(step) and (after.wanted[step] > 0 or before.wanted[step] == 0)
}

// Tries every length of the `short` section that cuts no lock.
fn least_length(hair: Hair, short: Size, section: Size, step: Size) -> Centimeters? {
  before = route.route(hair, section)
  var trial = copy hair
  for length in style.shortest..=style.longest {
    if hair.locks.any(lock => lock.section == short and lock.length > length) { continue }
    trial.set_length(short, length)
    if finishes(trial, before, step) { return length }
  }

  none
}

test "the length that a stop asks for is the least that finishes the step" (
  steps: Chain,
  length: Centimeters,
) {
  set_time_limit(120s)
  hair = whole_head(length, alone(Section { steps }).steps)
  stop = route.route(hair, 0).stop else return
  [remedy] = remedies(hair, 0) else panic("there's one section")
  least = least_length(hair, 0, 0, stop.step)
  match remedy {
    :grow(needed) => expect needed > length and least == needed
    :too_long(needed) => expect needed > style.longest and least is none
    :braided_away =>
      expect least is none and steps[..stop.step].any(step => step is :braid_to_ends(_, _))
  }
}

test "a step after a braid to the ends is offered the least length that finishes it" {
  set_time_limit(120s)
  after = each<Step>(:tie(2), :coil(6), join_at_nape([]), :pin(Spot { across: 0, back: 0 }, 30))
  for length in 30..=70 {
    hair = whole_head(length, [to_ends, after])
    least = least_length(hair, 0, 0, 1) else panic("some length finishes it")
    expect remedies(hair, 0) == if least == length { [] } else { [Remedy.grow(least)] }
  }
}

test "a French braid is offered the least length, though a longer braid leaves it less to weave" {
  set_time_limit(120s)
  braid = Step.braid_to_ends(each(Pattern.all).weave(), 12)
  french = Step.french_braid(each(Pattern.all).weave(), Spot { across: 0, back: each(70, 90) })
  var hair = Hair(20)
  expect hair.add_section(List.filled_by(32, lock => Int(lock)), Section { steps: [braid, french] })
  expect route.route(hair, 1).stop?.step == 1
  expect_true_offers(hair)
}

// A pass of this braid takes 3.4 cm, so it never leaves 8.
test "nothing is offered if the braid would use up any hair that's grown" {
  expect remedies(whole_head(60, [to_ends, :tie(8)]), 0) == [:braided_away]
}

test "a thin braid has hair to spare once it has 80 passes" {
  var hair = Hair(40)
  expect hair.add_section([0, 1, 2, 3], Section { steps: [to_ends, :tie(8)] })
  [:grow(length)] = remedies(hair, 1) else panic("there's an offer")
  expect least_length(hair, 1, 1, 1) == length
  hair.set_length(1, length)
  expect route.route(hair, 1).wanted[0] == 80
}

test "a section that goes through no braid to the ends keeps its offer, beside one that does" {
  var hair = halves()
  add_steps(edit hair, 1, [to_ends])
  add_steps(edit hair, 0, [join_at_nape([1]), :braid(classic, 10)])
  hair.set_length(0, 50)
  hair.set_length(1, least_length(hair, 1, 0, 0) else panic("B can reach the Join"))
  expect remedies(hair, 0) == [:grow(66), :braided_away]
}

test "with no braid to the ends, each offer is just what the stop asks for" (seed: u64) {
  set_time_limit(120s)
  hair = random_joins(seed)
  all = route.routes(hair)
  for section, found in all {
    expect remedies(hair, section) == (found.stop?.short else []).map(short => {
      grown_length(hair, short.section, short.needed).map(length => Remedy.grow(length))
        else Remedy.too_long(short.needed)
    })
  }
}

fn expect_true_offers(hair: Hair) {
  all = route.routes(hair)
  for section, found in all {
    stop = found.stop else continue
    offered = offers(hair, all, section)
    expect offered.map(offer => offer.section) == stop.short.map(short => short.section)
    if not stop.stopped_earlier.is_empty() { continue }
    lengths =
      offered.filter_map(offer => if offer.remedy is :grow(length) { some(length) } else { none })
    if offered is [only] {
      expect lengths.first() == least_length(hair, only.section, section, stop.step)
    }

    // Each button can be pressed by itself.
    for offer in offered {
      if hair.sections[section].steps[stop.step] is not :french_braid(_, _) { break }
      :grow(length) = offer.remedy else continue
      var pressed = copy hair
      pressed.set_length(offer.section, length)
      expect route.route(pressed, section).wanted[stop.step] > 0 or found.wanted[stop.step] == 0
    }

    if lengths.size < offered.size { continue }
    var grown = copy hair
    for i, offer in offered { grown.set_length(offer.section, lengths[i]) }
    expect finishes(grown, found, stop.step)
    for lock, before in hair.locks { expect grown.locks[lock].length >= before.length }
    for i, offer in offered {
      // A section that's only evened up to its longest lock might have done with less. One that
      // grows by a centimeter might have done with none, once the others have grown.
      own = all[offer.section].own_lengths()
      if own.has(Size(lengths[i] * 10)) { continue }
      if offered.size > 1 and own.all(length => length + 10 == lengths[i] * 10) { continue }
      var less = copy grown
      less.set_length(offer.section, lengths[i] - 1)
      expect not finishes(less, found, stop.step)
    }
  }
}

test "with braids to the ends, a stop's offers finish its step, and a centimeter less doesn't" (
  seed: u64,
) {
  set_time_limit(240s)
  expect_true_offers(random_ticks(seed))
}

// B needs 941 mm until A has 114 cm. That adds a pass, and then B needs 940.
test "a millimeter that rounding saves isn't offered as a centimeter more" {
  var hair = Hair(83)
  expect hair.add_section(List.filled_by(7, i => 185 + i), Section {})
  hair.set_length(1, 55)
  fishtail = Step.braid_to_ends(Pattern.fishtail.weave(), 80)
  add_steps(edit hair, 0, [join_at_nape([1]), fishtail, :coil(4), :coil(9)])
  expect remedies(hair, 0) == [:grow(114), :grow(94)]
  expect_true_offers(hair)
}

test "a French braid after a braid to the ends is offered just the lengths that weave it" (
  seed: u64,
) {
  set_time_limit(240s)
  expect_true_offers(random_french(seed))
}

test "a French braid that's already not woven keeps its offer" {
  french = Step.french_braid(classic, Spot { across: 0, back: 95 })
  hair = whole_head(74, [:gather(Spot { across: 0, back: 10 }), to_ends, french])
  found = route.route(hair, 0)
  expect found.stop?.step == 2 and found.wanted[2] == 0
  expect remedies(hair, 0) == [:grow(75)]
}

// B has the first `count` locks and these steps, and A has the other locks and no steps. The styles
// that are made with this are rare ones, which a long search turned up.
fn front_and_rest(count: Size, front: Centimeters, rest: Centimeters, steps: [Step]) -> Hair {
  var hair = Hair(rest)
  expect hair.add_section(List.filled_by(count, lock => Int(lock)), Section {})
  hair.set_length(1, front)
  add_steps(edit hair, 1, steps)
  hair
}

// With 46 cm in A, the French braid would be a centimeter too much for B. With 62 it isn't.
test "a length is offered though some shorter one would have left another section short" {
  hair = front_and_rest(11, 46, 35, [
    :join(spot(-16, 19), [0]),
    :braid_to_ends(dutch, 12),
    :french_braid(dutch, spot(2, 86)),
  ])

  expect remedies(hair, 1) == [:grow(62)]
}

// With 63 cm, the braid would leave the French braid no room.
test "evening a section up to its longest lock is offered, if that's enough" {
  var hair = front_and_rest(128, 39, 62, [
    :join(spot(-18, 10), []),
    to_ends,
    :french_braid(dutch, spot(31, 72)),
  ])

  hair.brush([190], 1)
  expect remedies(hair, 1) == [:grow(62)]
}

test "a section is offered no more than it needs once the other has grown" {
  even = front_and_rest(18, 26, 67, [
    :join(spot(-4, 5), [0]),
    :braid_to_ends(Pattern.four.weave(), 12),
    :french_braid(rope, spot(-7, 78)),
  ])

  var uneven = front_and_rest(113, 51, 35, [
    :join(spot(-22, 25), [0]),
    :braid_to_ends(rope, 12),
    :french_braid(classic, spot(-38, 99)),
  ])

  uneven.brush([190], 1)
  expect_true_offers(each(even, uneven))
}
