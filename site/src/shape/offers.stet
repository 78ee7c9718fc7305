// The longer hair that would get a section through the step that it stopped at.
//
// A stop says what each short section would need if the braids kept their passes. But a braid to
// the ends gets longer with its hair, so a length for hair that goes through one is found by trial.
import ../rules/ledger
import ../rules/steps { Step }
import ../rules/style { Centimeters, Hair }
import ./billing
import ./estimate { Estimate }
import ./route { Route, Stop }

// Hair is `braided_away` if growing wouldn't help, as it first goes through a braid to the ends.
pub type Remedy = grow(Centimeters) | too_long(needed: Int) | braided_away

pub data Offer { section: Size, remedy: Remedy }

// An offer for each section that's too short for this one's stop. `routes` are those of `hair`.
pub fn offers(hair: Hair, routes: [Route], section: Size) -> List<Offer> {
  found = routes[section]
  stop = found.stop else return []
  braided = braided_sections(hair, found)
  is_any_braided = stop.short.any(short => braided.has(short.section))
  tried = if is_any_braided { Search { hair, found, stop, braided }.run() } else { none }

  stop.short.map(short => {
    remedy: Remedy = if braided.has(short.section) {
      if tried?.get(short.section) is some(length) { :grow(length) } else { :braided_away }
    } else if grown_length(hair, short.section, short.needed) is some(length) {
      :grow(length)
    } else {
      :too_long(short.needed)
    }

    Offer { section: short.section, remedy }
  })
}

// Growing evens a section up to its longest lock at least, so that no lock is cut.
fn grown_length(hair: Hair, section: Size, needed: Int) -> Centimeters? {
  claim if result is some(grown) {
    grown >= needed and hair.locks.all(lock => lock.section != section or lock.length <= grown)
  }

  Centimeters.of(max(needed, lengths_in(hair, section).max() else 0))
}

fn lengths_in(hair: Hair, section: Size) -> List<Int> {
  hair.locks.filter(lock => lock.section == section).map(lock => Int(lock.length))
}

// The sections whose hair goes through a braid to the ends before this route stops or ends.
fn braided_sections(hair: Hair, found: Route) -> List<Size> {
  var held: List<Size> = [found.section], braided = List<Size>()
  for number, step in hair.sections[found.section].steps {
    for other in found.named[number] {
      if other.stop is not none { continue }
      held.append(sections_in(other))
      braided.append(braided_sections(hair, other))
    }

    if not found.has_finished(number) { break }
    if step is :braid_to_ends(_, _) { braided = copy held }
  }

  braided
}

fn sections_in(found: Route) -> List<Size> {
  [found.section] + found.named.flat_map(others => others.flat_map(sections_in))
}

// The length that each of some sections is grown to. Any other section is left as it is.
type Grown = Map<Size, Centimeters>

// A search for lengths that get all the `braided` sections through the step that `found` stopped
// at. It may grow only those that the stop names as short.
data Search { hair: read Hair, found: read Route, stop: read Stop, braided: [Size] }

// Starts from the least that Grow could offer, adds hair until there's enough, and gives back what
// wasn't needed. Lengths that get through a French braid by leaving it unwoven are no answer.
fn Search.run(self) -> Grown? {
  least = try @least()
  enough = try @lengthened(least)
  grown = @trimmed(enough, least)
  if @unweaves(grown) { none } else { grown }
}

// For each section, the least length that grows some lock and cuts none. Evening a section up to
// its longest lock may be enough by itself.
fn Search.least(self) -> Grown? {
  var grown = Grown()
  for short in @stop.short {
    if not @braided.has(short.section) { continue }
    shortest = lengths_in(@hair, short.section).min() else panic("a short section has a lock")
    grown[short.section] = try grown_length(@hair, short.section, shortest + 1)
  }

  grown
}

// Adds what each section lacks, again and again, since the braid uses up some of what's added.
fn Search.lengthened(self, take grown: Grown) -> Grown? {
  loop {
    lacking = @lacking(grown)
    if lacking.is_empty() { return grown }

    // A section that can't be grown may lack hair only for now, while another's braid is growing.
    if not lacking.any((section, _) => grown.has(section)) { return none }
    for section, missing in lacking {
      length = grown.get(section) else continue
      grown[section] = try grown_length(@hair, section, length + @stride(missing))
    }
  }
}

// How many of the missing centimeters to add at once. A longer braid leaves a French braid after it
// less to weave, which can take less hair in all, so adding them all could skip the least length.
fn Search.stride(self, missing: Int) -> Int {
  could_skip = @braided.any(section => has_french_after_ends(@hair.sections[section].steps))
  if could_skip { max(missing / 2, 1) } else { missing }
}

fn has_french_after_ends(chain: [Step]) -> Bool {
  first = chain.find_where(step => step is :braid_to_ends(_, _)) else return false
  chain[first..].any(step => step is :french_braid(_, _))
}

// Gives back any centimeter that turns out not to be needed. Each move's cost is rounded, so a pass
// that's added late can save a millimeter.
fn Search.trimmed(self, take grown: Grown, least: Grown) -> Grown {
  for section, floor in least {
    while grown.get(section) is some(length) and length > floor {
      var less = copy grown
      less[section] = length - 1
      if not @lacking(less).is_empty() { break }
      grown = less
    }
  }

  grown
}

// Whether the step is a French braid that had passes, and a longer braid before it would leave it
// none. Each section has a button of its own, so each is tried alone too.
fn Search.unweaves(self, grown: Grown) -> Bool {
  step = @hair.sections[@found.section].steps[@stop.step]
  if step is not :french_braid(_, _) or @stop.wanted == 0 { return false }
  @has_no_passes(grown) or grown.any((section, length) => {
    var alone = Grown()
    alone[section] = length
    @has_no_passes(alone)
  })
}

fn Search.has_no_passes(self, grown: Grown) -> Bool {
  @tried(grown).planned.wanted(@stop.step) == 0
}

// The braided sections that wouldn't get through the step, and the centimeters that each lacks.
fn Search.lacking(self, grown: Grown) -> Map<Size, Int> {
  var lacking = Map<Size, Int>()
  for member, left in @tried(grown).left {
    section = @hair.locks[@found.members[member]].section
    if left >= 0 or not @braided.has(section) { continue }
    edit most = lacking.get_or_insert(section, 0)
    most = max(most, ledger.centimeters_to_cover(-left))
  }

  lacking
}

// The chain is tried up to the end of the step that it stopped at.
fn Search.tried(self, grown: Grown) -> Trial {
  trial(@hair, @found, @hair.sections[@found.section].steps[..@stop.step + 1], grown)
}

// `left` is in millimeters, for each member that takes part. It's negative for one that's short.
data Trial { planned: Estimate, left: List<Int> }

// What some of a route's first steps would leave of the grown hair, if they never stopped. The
// sections that they name go through their whole chains first.
fn trial(hair: Hair, found: Route, chain: [Step], grown: Grown) -> Trial {
  named = found.named[..chain.size].map(
    others => others.map(other => trial(hair, other, hair.sections[other.section].steps, grown))
  )

  new_length = grown.get(found.section).map(length => ledger.millimeters(length))
  had = found.own_lengths().map(own => Int(new_length else own))
    + named.flat_map(others => others.flat_map(other => other.left))
  hanks = named.map(others => others.map(other => other.planned.hank))
  planned = Estimate(found.locks, chain, hanks, had.map(length => Size(max(length, 0))))
  left = List.filled_by(had.size, member => had[member] - billing.owed(planned.bills, member))
  Trial { planned, left }
}
