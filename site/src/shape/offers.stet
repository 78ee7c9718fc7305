// The longer hair that would get a section through the step that it stopped at.
//
// A stop says what each short section would need if the braids kept their passes. But a braid to
// the ends gets longer with its hair, so a length for hair that goes through one is found by trial.
import ../rules/style { Centimeters, Hair }
import ./moves { Hank }
import ./route { Route, Stop }

// Hair is `braided_away` if growing wouldn't help, as it first goes through a braid to the ends.
pub type Remedy = grow(Centimeters) | too_long(needed: Int) | braided_away

pub data Offer { section: Size, remedy: Remedy }

// An offer for each section that's too short for this one's stop. `routes` are those of `hair`.
pub fn offers(hair: Hair, routes: [Route], section: Size) -> List<Offer> {
  found = routes[section]
  stop = found.stop else return []
  braided = braided_before(hair, found, stop.step)
  is_any_braided = stop.short.any(short => braided.has(short.section))
  tried = if is_any_braided { lengths_by_trial(hair, routes, found, stop, braided) } else { none }
  stop.short.map(short => {
    remedy: Remedy = if braided.has(short.section) {
      if tried is some(lengths) { :grow(lengths[short.section]) } else { :braided_away }
    } else if routes[short.section].grown_length(short.needed) is some(length) {
      :grow(length)
    } else {
      :too_long(short.needed)
    }

    Offer { section: short.section, remedy }
  })
}

// The sections whose hair goes through a braid to the ends on its way to a step of this route.
fn braided_before(hair: Hair, found: Route, last: Size) -> List<Size> {
  var held: List<Size> = [found.section], braided = List<Size>()
  for number, step in hair.sections[found.section].steps {
    if number > last { break }
    if number < last and step is :braid_to_ends(_, _) { braided = copy held }
    for other in found.named[number] {
      if other.stop is not none { continue }
      held.append(sections_in(other))
      braided.append(braided_before(hair, other, style.most_steps))
    }
  }

  braided
}

fn sections_in(found: Route) -> List<Size> {
  [found.section] + found.named.flat_map(others => others.flat_map(sections_in))
}

// A length for each section that gets all the `braided` ones through the stop's step, if growing
// just those that it names can do that.
fn lengths_by_trial(
  hair: Hair,
  routes: [Route],
  found: Route,
  stop: Stop,
  braided: [Size],
) -> List<Centimeters>? {
  var lengths: List<Centimeters> = routes.map(_ => style.shortest)
  loop {
    var wanted = routes.map(_ => 0)
    for member, left in trial(hair, found, stop.step + 1, lengths).left {
      lock = hair.locks[found.members[member]]
      if left >= 0 or not braided.has(lock.section) { continue }

      // A longer braid can make a French braid after it cheaper, so adding all that's missing could
      // skip the least length.
      stride = max((-left).ceil_div(10) / 2, 1)
      wanted[lock.section] =
        max(wanted[lock.section], max(lock.length, lengths[lock.section]) + stride)
    }

    if wanted.all(length => length == 0) { return lengths }
    for section, length in wanted {
      if length == 0 { continue }
      if not stop.short.any(short => short.section == section) { return none }
      lengths[section] = try routes[section].grown_length(length)
    }
  }
}

// `left` is in millimeters, for each member that takes part. It's negative for one that's short.
data Trial { hank: Hank, left: List<Int> }

// What a route's first `count` steps would leave, if each section were at least as long as this.
fn trial(hair: Hair, found: Route, count: Size, lengths: [Centimeters]) -> Trial {
  named = found.named[..count].map(
    others => others.map(other => trial(hair, other, other.named.size, lengths))
  )
  hanks = named.map(others => others.map(other => other.hank))
  had = found.own_lengths().map(own => max(Int(own), lengths[found.section] * 10))
    + named.flat_map(others => others.flat_map(other => other.left))
  steps = hair.sections[found.section].steps[..count]
  chain = route.numbered(found.locks, steps, hanks, had.map(length => Size(max(length, 0))))
  plan = moves.plan(found.locks, chain, hanks)
  bills = moves.bills(plan.moves, had.size)
  Trial {
    hank: plan.hank,
    left: List.filled_by(
      had.size,
      member => had[member] - bills.sum(bill => Int(bill.costs[member])),
    ),
  }
}
