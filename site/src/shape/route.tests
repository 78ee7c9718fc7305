import ../helpers/random_styles { random_joins, random_ticks }
import ../helpers/styles { add_steps, alone, halves, join_at_nape, look }
import ../picture/portrait
import ../rules/scalp { Spot }
import ../rules/style { Centimeters, Chain, Section }
import ../rules/weave { Pattern }
import ./drape { Air }

const nape = Spot { across: 0, back: 90 }
const crown = Spot { across: 0, back: 45 }
const classic = Pattern.classic.weave()

fn whole_head(length: Centimeters, steps: Chain) -> Route {
  var hair = Hair(length)
  hair.set_section(0, alone(Section { steps, is_tucked: true }))
  route(hair, 0)
}

test "a gather takes more from a lock that grows further away" {
  found = whole_head(60, [:gather(nape)])
  (forehead, neck) = (600 - found.left[7], 600 - found.left[167])

  // It's about 164 degrees from the first root to the band, at a radius of 10 cm, and then the
  // stem.
  expect 290 < forehead < 320
  expect 20 < neck < 40
}

test "a tie takes its drop from every lock" {
  expect whole_head(60, [:gather(nape), :tie(12)]).spent[1] == Span { least: 120, most: 120 }
}

test "slack adds just that much to a pin" {
  taut = whole_head(90, [:gather(nape), :pin(crown, 0)]).spent[1].most
  expect whole_head(90, [:gather(nape), :pin(crown, 20)]).spent[1].most == taut + 200
}

test "a coil winds up the braid before it, and takes no more hair until that's used" {
  plain = whole_head(150, [:gather(crown), :coil(6)])
  expect plain.spent[1].least > 200
  braided = whole_head(150, [:gather(crown), :braid(classic, 24), :coil(6)])
  expect braided.spent[2] == Span { least: 0, most: 0 } and braided.stop is none
}

test "a braid that runs out stops at a whole pass, and nothing after it is done" {
  found = whole_head(45, [:gather(nape), :braid(classic, 20), :pin(crown, 0)])
  stop = found.stop else panic("the hair is too short")
  expect stop.step == 1 and stop.wanted == 20 and 0 < stop.done < 20
  expect found.moves.size == 1 + stop.done and found.spent[2].most == 0
  expect not found.is_tucked
}

test "hair that can't reach its gather stays loose" {
  found = whole_head(10, [:gather(nape), :tie(2)])
  expect found.stop?.step == 0 and found.moves.is_empty()
  expect found.left.all(left => left == 100)
}

test "a French braid takes in every lock once, from the front to the back" {
  found = whole_head(90, [:french_braid(classic, nape)])
  members = found.moves.flat_map(move => move.runs.map(run => Int(run.member)))
  expect members.sorted() == found.locks
  expect members.first() == 0 and members.last() == 191
  expect found.moves.count(move => not move.runs.is_empty()) > 6
}

test "a French braid whose ring is where it starts is unwoven, once the hair gets through it" {
  // The section is the row at the hairline, and the ring is in the middle of it.
  var hair = Hair(60)
  steps: Chain = [:french_braid(classic, Spot { across: 0, back: 4 })]
  expect hair.add_section(hair.locks_of(0)[..scalp.columns].map(lock => lock), Section { steps })
  expect route(hair, 1).unwoven == [0]
  hair.set_length(1, 5)
  short = route(hair, 1)
  expect short.stop?.step == 0 and short.unwoven.is_empty()
}

test "a section with no locks has nothing unwoven" {
  var hair = Hair(60)
  expect hair.add_section([], Section { steps: [:french_braid(classic, nape)] })
  expect route(hair, 1).unwoven.is_empty()
}

test "a braid or a coil that's finished has all of its passes or quarter turns" (steps: Chain) {
  found = whole_head(style.longest, steps)
  for index, step in steps[..found.stop?.step else steps.size] {
    made = found.moves.count(move => move.step == index and move.counts)
    match step {
      :braid(_, passes) => expect made == passes
      :coil(quarters) => expect made == quarters
      else => {}
    }
  }
}

test "each length of coil is wound in full, and takes more hair than the one before" {
  quarters = each(3..=16)
  (shorter, longer) = (whole_head(150, [:coil(quarters - 1)]), whole_head(150, [:coil(quarters)]))
  expect longer.wanted[0] == quarters and longer.spent[0].most > shorter.spent[0].most
}

test "a French braid to the very middle of its section is woven" {
  found = whole_head(60, [:french_braid(classic, Spot { across: 0, back: 50 })])
  expect found.unwoven.is_empty() and found.wanted == [6]
}

// The sections are blocks of at least six rows and six columns, so each has hair to braid across.
test "a French braid in a large section of loose hair has room, wherever its ring is" {
  (columns, rows) = (each((0, 16), (8, 16), (4, 12)), each((0, 12), (0, 6), (6, 12)))
  var hair = Hair(150)
  locks = hair.locks_of(0).filter(
    lock => columns.0 <= lock % scalp.columns < columns.1
      and rows.0 <= lock / scalp.columns < rows.1
  )
  middle = scalp.middle(locks).nearest_spot()
  expect hair.add_section(locks, Section {})
  for across in [-20, -1, 0, 1, 20] {
    for back in [-20, -1, 0, 1, 20] {
      ring = Spot { across: middle.across + across, back: middle.back + back }
      hair.set_section(1, Section { steps: [:french_braid(classic, ring)] })
      expect route(hair, 1).wanted[0] >= 2
    }
  }
}

test "a Join of loose hair costs what a gather does, and so do the steps after it" (
  ring: Spot,
  after: Step,
) {
  (joined, gathered) =
    (whole_head(90, [:join(ring, []), after]), whole_head(90, [:gather(ring), after]))
  expect joined.spent == gathered.spent and joined.left == gathered.left
}

// The band's stem adds 16 mm, and the way is up to a tenth shorter, as it ends nearer the scalp.
test "a Join of gathered hair costs about what a pin does, and later steps are as after a gather" (
  from: Spot,
  ring: Spot,
) {
  pinned = whole_head(150, [:gather(from), :pin(ring, 0)]).spent[1].most
  joined = whole_head(150, [:gather(from), :join(ring, []), :pin(nape, 0)])
  expect pinned * 9 / 10 + 15 <= joined.spent[1].most <= pinned + 30
  expect joined.spent[2] == whole_head(150, [:gather(ring), :pin(nape, 0)]).spent[1]
}

test "a braid that's longer than its way to a Join is kept whole, and only the band takes more" {
  found = whole_head(150, [:gather(crown), :braid(classic, 20), :join(nape, []), :tie(10)])
  expect found.spent[2..] == [Span { least: 16, most: 16 }, Span { least: 100, most: 100 }]
}

fn one_braid() -> Hair {
  var hair = halves()
  add_steps(edit hair, 0, [join_at_nape([1]), :braid(classic, 10)])
  hair
}

test "two halves that are joined and braided use what a whole head does" {
  all = routes(one_braid())
  expect all[0].spent == whole_head(80, [:gather(nape), :braid(classic, 10)]).spent
  expect all[0].held() == 192
    and all.all(found => found.own_lengths() == List.filled(96, Size(800)))
  expect joined_at(all, 1) == Joint { section: 0, step: 0 } and joined_at(all, 0) is none
}

test "a bundle stops when any section in it runs out, and each that's too short is named" {
  var hair = one_braid()
  hair.set_length(1, 50)
  stop = route(hair, 0).stop else panic("B is too short")
  expect (stop.step, stop.done) == (1, 5) and stop.short == [Shortfall { section: 1, needed: 66 }]

  // A would last longer than B, but not to the end.
  hair.set_length(0, 60)
  expect route(hair, 0).stop?.short.map(short => Int(short.section)) == some([0, 1])
}

test "a Join waits for no section that has stopped, and then takes no hair at all" {
  var hair = one_braid()
  add_steps(edit hair, 1, [:braid(classic, 40)])
  all = routes(hair)
  expect all[1].stop?.done == 24
    and all[1].stop?.short == some([Shortfall { section: 1, needed: 121 }])
  expect all[0].stop == Stop { step: 0, done: 0, wanted: 0, short: [], stopped_earlier: [1] }
  expect all[0].moves.is_empty() and all[0].held() == 96 and joined_at(all, 1) is none
  hair.set_length(0, 10)
  expect route(hair, 0).stop?.short == some([Shortfall { section: 0, needed: 32 }])
}

test "the steps before a Join are those of the section alone" {
  var hair = look("Boxer Braids")
  for section in 0..2 { hair.set_length(section, 100) }
  apart = route(hair, 0)
  add_steps(edit hair, 0, [join_at_nape([1])])
  found = route(hair, 0)
  expect found.stop is none and found.wanted == [13, 12, 0] and found.spent[..2] == apart.spent
}

test "a section with no locks adds nothing, and its Joins aren't done" {
  var hair = halves()
  expect hair.add_section([], Section {})
  add_steps(edit hair, 2, [join_at_nape([1])])
  add_steps(edit hair, 0, [join_at_nape([2])])
  all = routes(hair)
  expect all[0].stop is none and all[0].held() == 96 and all[2].held() == 0
  expect joined_at(all, 1) is none and joined_at(all, 2) is none
}

test "a Join takes the sections that its sections have joined" {
  var hair = look("Six Rivers")
  for section in [0, 2, 4] { hair.set_length(section, 150) }
  add_steps(edit hair, 2, [join_at_nape([4])])
  add_steps(edit hair, 0, [join_at_nape([2])])
  found = route(hair, 0)
  expect found.stop is none and found.held() == 96
  expect found.members == [0, 2, 4].flat_map(section => hair.locks_of(section))
}

fn gets_through(hair: Hair, section: Size, step: Size) -> Bool {
  (route(hair, section).stop?.step else 99) > step
}

test "growing just the sections that a stop names finishes its step, and a centimeter less doesn't" (
  seed: u64,
) {
  set_time_limit(120s)
  hair = random_joins(seed)
  all = routes(hair)
  for found in all {
    stop = found.stop else continue
    step = hair.sections[found.section].steps[stop.step]
    expect stop.stopped_earlier == step.named().filter(other => all[other].stop is not none)
    expect stop.short.size + stop.stopped_earlier.size > 0
    expect stop.short.all(
      short => short.section == found.section or all[short.section].stop is none
    )
    if not stop.stopped_earlier.is_empty()
        or stop.short.any(short => short.needed > style.longest) {
      continue
    }

    var grown = copy hair
    for short in stop.short { grown.set_length(short.section, short.needed) }
    expect gets_through(grown, found.section, stop.step)
    for short in stop.short {
      expect all[short.section].own_lengths().any(length => length < short.needed * 10)
      var less = copy grown
      less.set_length(short.section, short.needed - 1)
      expect not gets_through(less, found.section, stop.step)
    }
  }
}

// Whether a line of Joins leads from one section to another.
fn reaches(hair: Hair, from: Size, to: Size) -> Bool {
  from == to
    or hair.sections[from].steps.any(step => step.named().any(other => reaches(hair, other, to)))
}

test "a change to one section reaches only those that it's joined to" (
  seed: u64,
  section: u8,
  length: Centimeters,
) {
  set_time_limit(120s)
  before = random_joins(seed)
  changed = Size(section) % before.sections.size
  var after = copy before
  after.set_length(changed, length)
  add_steps(edit after, changed, [:coil(3)])
  for other in 0..before.sections.size {
    is_same = route(before, other) == route(after, other)
    expect is_same or reaches(before, other, changed)
  }
}

test "the section that joins decides whether the ends are tucked in" {
  var hair = one_braid()
  (own, other) = (each(true, false), each(true, false))
  hair.set_section(0, Section { ..hair.sections[0], is_tucked: own })
  hair.set_section(1, Section { is_tucked: other })
  ends = portrait.poses(routes(hair), Air {}).flat_map(pose => pose.locks.map(lock => lock.end))
  expect ends.count(end => end is :tucked(_)) == if own { 192 } else { 0 }
}

test "a braid to the ends has the passes that its hair allows, whatever was set by hand" {
  step = Step.braid_to_ends(classic, each(1, 12, 80))
  found = [40, 60, 100].map(length => whole_head(length, [step]))
  expect found.map(it => Int(it.wanted[0])) == [5, 11, 22]
  expect found.all(it => it.stop is none and it.is_tucked)
}

test "a braid to the ends that has no hair for a pass stops, as one of a single pass does" {
  length = each(5, 25)
  found = whole_head(length, [:braid_to_ends(classic, 12), :tie(2)])
  expect found.stop?.step == 0 and found == whole_head(length, [:braid(classic, 1), :tie(2)])
}

fn with_step(hair: Hair, index: Size, number: Size, step: Step) -> Hair {
  var changed = copy hair, section = copy hair.sections[index]
  section.steps[number] = step
  changed.set_section(index, section)
  changed
}

// All that's drawn or charged comes from the routes.
test "a braid to the ends is routed as one set by hand, and one more pass wouldn't fit" (
  seed: u64,
) {
  set_time_limit(120s)
  hair = random_ticks(seed)
  all = routes(hair)
  for index, found in all {
    if found.locks.is_empty() { continue }
    for number, step in hair.sections[index].steps {
      :braid_to_ends(weave, _) = step else continue
      passes = found.wanted[number]
      is_same = routes(with_step(hair, index, number, :braid(weave, passes))) == all
      expect is_same
      expect found.stop?.step != number or passes == 1
      if passes < 80 {
        expect not gets_through(
          with_step(hair, index, number, :braid(weave, passes + 1)),
          index,
          number,
        )
      }
    }
  }
}
