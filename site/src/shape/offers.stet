// The longer hair that would get a section through the step that it stopped at.
//
// A stop says what each short section would need if the braids kept their passes. But a braid to
// the ends gets longer with its hair, so a length for hair that goes through one is found by trial.
import ../rules/steps { Step }
import ../rules/style { Centimeters, Hair, Lock }
import ./billing
import ./estimate { Estimate }
import ./route { Route, Stop }

// Hair is `braided_away` if growing wouldn't help, as it first goes through a braid to the ends.
pub type Remedy = grow(Centimeters) | too_long(needed: Int) | braided_away

pub data Offer { section: Size, remedy: Remedy }

// An offer for each section that's too short for this one's stop. `routes` are those of `hair`.
pub fn offers(hair: Hair, routes: [Route], section: Size) -> List<Offer> {
  found = routes[section]
  stop = found.stop else return []
  braided = braided_before(hair, found, stop.step)
  is_any_braided = stop.short.any(short => braided.has(short.section))
  tried = if is_any_braided {
    Search { hair, routes, found, stop, braided }.lengths()
  } else {
    none
  }

  stop.short.map(short => {
    remedy: Remedy = if braided.has(short.section) {
      if tried is some(lengths) { :grow(lengths[short.section]) } else { :braided_away }
    } else if grown_length(hair, short.section, short.needed) is some(length) {
      :grow(length)
    } else {
      :too_long(short.needed)
    }

    Offer { section: short.section, remedy }
  })
}

// Growing evens a section up to its longest lock at least, so that no lock is cut.
fn grown_length(hair: Hair, section: Size, needed: Int) -> Centimeters? {
  claim if result is some(grown) {
    grown >= needed and hair.locks.all(lock => lock.section != section or lock.length <= grown)
  }

  Centimeters.of(max(needed, lengths_in(hair, section).max() else 0))
}

fn lengths_in(hair: Hair, section: Size) -> List<Int> {
  hair.locks.filter(lock => lock.section == section).map(lock => Int(lock.length))
}

// The sections whose hair goes through a braid to the ends on its way to a step of this route.
fn braided_before(hair: Hair, found: Route, last: Size) -> List<Size> {
  var held: List<Size> = [found.section], braided = List<Size>()
  for number, step in hair.sections[found.section].steps {
    if number > last { break }
    if number < last and step is :braid_to_ends(_, _) { braided = copy held }
    for other in found.named[number] {
      if other.stop is not none { continue }
      held.append(sections_in(other))
      braided.append(braided_before(hair, other, style.most_steps))
    }
  }

  braided
}

fn sections_in(found: Route) -> List<Size> {
  [found.section] + found.named.flat_map(others => others.flat_map(sections_in))
}

// A search for lengths that get all the `braided` sections through the step that `found` stopped
// at.
data Search {
  hair: read Hair,
  routes: [Route],
  found: read Route,
  stop: read Stop,
  braided: [Size],
}

// A length for each section, if it's enough to grow just those that the stop names.
fn Search.lengths(self) -> List<Centimeters>? {
  // A longer braid leaves a French braid after it less to weave, which can take less hair in all.
  // Adding all that's missing could then skip the least length.
  could_overshoot = @braided.any(section => has_french_after_ends(@hair.sections[section].steps))

  // Any Grow evens a section up to its longest lock, which may be enough by itself.
  var lengths = @ungrown()
  for short in @stop.short {
    if not @braided.has(short.section) { continue }
    lengths[short.section] = try Centimeters.of(@least_growth(short.section))
  }

  loop {
    lacking = @short_locks(lengths)
    if lacking.is_empty() { break }
    var wanted = Map<Size, Int>()
    for (lock, missing) in lacking {
      stride = if could_overshoot { max(missing / 2, 1) } else { missing }
      edit length = wanted.get_or_insert(lock.section, 0)
      length = max(length, max(lock.length, lengths[lock.section]) + stride)
    }

    // Another section may be short only for now, since the braid is still growing.
    wanted.retain((section, _) => @stop.short.any(short => short.section == section))
    if wanted.is_empty() { return none }
    for section, length in wanted { lengths[section] = try grown_length(@hair, section, length) }
  }

  least = @trimmed(lengths)
  if @unweaves(least) { none } else { least }
}

// A longer braid can leave a French braid no room, and then the hair gets through without weaving
// it. Each section has a button of its own, so none may do that by itself either.
fn Search.unweaves(self, lengths: [Centimeters]) -> Bool {
  step = @hair.sections[@found.section].steps[@stop.step]
  if step is not :french_braid(_, _) or @stop.wanted == 0 { return false }
  @wanted(lengths) == 0 or @stop.short.any(short => {
    var alone = @ungrown()
    alone[short.section] = lengths[short.section]
    @wanted(alone) == 0
  })
}

fn Search.wanted(self, lengths: [Centimeters]) -> Size {
  trial(@hair, @found, @stop.step + 1, lengths).planned.wanted(@stop.step)
}

fn Search.ungrown(self) -> List<Centimeters> { @routes.map(_ => style.shortest) }

// The least length that grows some lock of a section, and cuts none.
fn Search.least_growth(self, section: Size) -> Int {
  own = @routes[section].own_lengths()
  max((own.min() else 0) / 10 + 1, (own.max() else 0) / 10)
}

// Each move's cost is rounded, so a pass that's added late can save a millimeter. This gives back
// any centimeter that turns out not to be needed.
fn Search.trimmed(self, take lengths: List<Centimeters>) -> List<Centimeters> {
  for short in @stop.short {
    while lengths[short.section] > @least_growth(short.section) {
      var less = copy lengths
      less[short.section] -= 1
      if not @short_locks(less).is_empty() { break }
      lengths = less
    }
  }

  lengths
}

// The braided locks that wouldn't get through the step, and the centimeters that each lacks.
fn Search.short_locks(self, lengths: [Centimeters]) -> List<(Lock, Int)> {
  var short = List<(Lock, Int)>()
  for member, left in trial(@hair, @found, @stop.step + 1, lengths).left {
    lock = @hair.locks[@found.members[member]]
    if left < 0 and @braided.has(lock.section) { short.push((lock, (-left).ceil_div(10))) }
  }

  short
}

fn has_french_after_ends(chain: [Step]) -> Bool {
  first = chain.find_where(step => step is :braid_to_ends(_, _)) else return false
  chain[first..].any(step => step is :french_braid(_, _))
}

// `left` is in millimeters, for each member that takes part. It's negative for one that's short.
data Trial { planned: Estimate, left: List<Int> }

// What a route's first `count` steps would leave, if each section were at least as long as this.
fn trial(hair: Hair, found: Route, count: Size, lengths: [Centimeters]) -> Trial {
  named = found.named[..count].map(
    others => others.map(other => trial(hair, other, other.named.size, lengths))
  )
  hanks = named.map(others => others.map(other => other.planned.hank))
  had = found.own_lengths().map(own => max(Int(own), lengths[found.section] * 10))
    + named.flat_map(others => others.flat_map(other => other.left))
  steps = hair.sections[found.section].steps[..count]
  planned = Estimate(found.locks, steps, hanks, had.map(length => Size(max(length, 0))))
  left = List.filled_by(had.size, member => had[member] - billing.owed(planned.bills, member))
  Trial { planned, left }
}
