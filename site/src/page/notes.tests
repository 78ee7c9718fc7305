import json
import test_tabs { css }
import ../helpers/driving { open_salon, stops }
import ../helpers/random_styles { random_joins, random_mirrored }
import ../helpers/styles { Columns, add_steps, halves, join_at_nape, look, strip }
import ../picture/portrait
import ../rules/looks
import ../rules/scalp { Spot }
import ../rules/steps { Step }
import ../rules/style { Centimeters, Chain, Section, Style }
import ../rules/weave { Pattern }
import ../shape/bundle { Slice }
import ../shape/drape { Air }
import ../shape/offers { offers }
import ../shape/pose { Pose }

test "the notes give each step, and say where the hair ran out" {
  var hair = Hair(30)
  back = hair.locks_of(0)[96..].map(lock => lock)
  expect hair.add_section(back, Section {
    steps: [:gather(Spot { across: 0, back: 75 }), :tie(20), :coil(5)],
  })

  expect hair.add_section([], Section {})
  [front, tail] = blocks(hair, route.routes(hair)) else panic("an empty section has no notes")
  expect front.map(line => line.text) == ["A · Front", "96 locks of 30 cm", "Loose"]
  expect tail.map(line => line.text) == [
    "B · Back",
    "96 locks of 30 cm",
    "1. Gather, at the back (3–15 cm)",
    "2. Tie, 20 cm further down (ran out)",
    "3. Coil, 1¼ turns (not reached)",
    "This section could not finish step 2, Tie.",
    "    The hair is too short for it.",
    "Ends: 15–27 cm left free",
  ]
}

test "the notes warn of a French braid that has no room, and leave out its sequence" {
  var hair = Hair(100)
  french = Step.french_braid(Pattern.five.weave(), Spot { across: 0, back: 95 })
  hair.set_section(0, Section { steps: [:braid(Pattern.classic.weave(), 12), french] })
  expect block(hair, 0, route.routes(hair))[2..] == [
    Line { text: "1. Braid, 12 passes: left over, right over (44–63 cm)" },
    Line { text: "2. French braid, to the nape: not woven (none extra)" },
    Line { text: "This section has no room to weave step 2, French braid.", voice: :warning },
    Line { text: "Ends: 37–57 cm left free" },
  ]
}

// Reads a pass from the strands that are handed to the painter, such as "right under over".
fn pass_from_levels(slice: Slice) -> Text {
  crossing = slice.strands.filter(strand => strand.is_crossing)
  (side, inward) = if crossing[0].level == 0 {
    ("left", crossing)
  } else {
    ("right", crossing.reversed())
  }

  side + inward[1..].map(strand => if strand.level < 0 { " over" } else { " under" }).join("")
}

// The passes that someone would make from a step's line, who knows that the sides take turns.
fn passes_told(line: Line, found: Route) -> List<Text> {
  (step, outcome) = line.text.cut_text(" (")
  sequence = step.cut_text(": ").1 else return []
  if not sequence.starts_with("left") or outcome == "not reached)" { return [] }
  if step.contains(", to the ends") and outcome == "ran out)" { return [] }
  stated = step.words().list().filter_map(word => word.to_int()).first()
    else panic("this has a sequence, but no number of passes: {line.text}")
  expect stated > 0
  sides = sequence.split_text(", ")
  count = if outcome == "ran out)" { Int(found.stop?.done else 0) } else { stated }
  List.filled_by(count, pass => Text(sides[pass % sides.size]))
}

fn expect_true_notes(hair: Hair) {
  found = route.route(hair, 1)
  lines = block(hair, 1, route.routes(hair))
  told = lines.flat_map(line => passes_told(line, found))
  expect told == Pose(found, Air {}).slices.filter(slice => slice.is_woven()).map(pass_from_levels)

  // A finished step has a length or "none extra" for its outcome.
  unwoven = lines.filter(line => {
    line.text.contains("not woven")
      and [" cm)", "(none extra)"].any(end => line.text.ends_with(end))
  })

  warnings = unwoven.map(line => {
    "This section has no room to weave step {line.text.cut('.').0}, French braid."
  })

  expect lines.map(line => line.text).filter(text => text.contains("no room")) == warnings
}

test "the hair has just the passes that the notes tell of" (
  columns: Columns,
  length: Centimeters,
  steps: Chain,
) {
  expect_true_notes(strip(columns, length, Section { steps }))
}

// Generated steps seldom come close to a French braid's least room, so this walks up to it.
test "the notes stay true as a French braid's ring nears the work before it" {
  start = Spot { across: -40, back: 40 }
  rope = Pattern.rope.weave()
  before = each<List<Step>>(
    [],
    [:gather(start)],
    [:gather(start), :tie(4)],
    [:gather(start), :braid(rope, 3)],
    [:french_braid(rope, start)],
  )

  weave = each(Pattern.classic, Pattern.five).weave()
  for back in 30..=70 by 2 {
    french = Step.french_braid(weave, Spot { ..start, back })
    expect_true_notes(strip(3, 60, Section { steps: before + [french, :braid(rope, 1)] }))
  }
}

test "the page and the sheet agree on every step and every warning" with test_tabs {
  set_time_limit(120s)
  (crown, nape) = (Spot { across: 0, back: 45 }, Spot { across: 0, back: 95 })
  five = Pattern.five.weave()
  steps: Chain = [
    :french_braid(five, crown),
    :french_braid(five, crown),
    :braid(Pattern.rope.weave(), 2),
    :french_braid(five, nape),
    :tie(20),
    :french_braid(five, Spot { ..nape, back: 80 }),
    :coil(6),
    :pin(crown, 5),
  ]

  // The page opens at section B. As the hair grows, the stop moves down the chain and then goes.
  tab = open_salon()
  for length in 5..=125 by 10 {
    hair = strip(16, length, Section { steps })
    lines = block(hair, 1, route.routes(hair))
    tab.store(:local, "style", json.encode(Style { hair }))
    names = tab.texts(css(".summary b"))
    (settings, outcomes) = (tab.texts(css(".summary small")), tab.texts(css(".outcome")))
    expect List.filled_by(names.size, i => "{names[i]}, {settings[i]} ({outcomes[i]})")
      == lines[2..2 + steps.size].map(line => line.text)
    warnings = lines.filter(line => line.voice == :warning)
    expect stops(tab).map(text => Text(text.cut_text(" Move its ring").0)).sorted()
      == warnings.map(line => line.text.replace("This section", "Section B")).sorted()
  }

  expect stops(tab).size == 2 and tab.count(css(".stop button")) == 0
}

test "wrapping the notes loses no word, and keeps each word's voice" (
  columns: Columns,
  length: Centimeters,
  steps: Chain,
) {
  hair = strip(columns, length, Section { steps })
  routes = route.routes(hair)
  lines = blocks(hair, routes).last() else panic("section B has locks")
  expect voiced_words(lines) == voiced_words(block(hair, 1, routes))
  expect lines.all(line => line.text.char_count() <= 42)
}

test "wherever a figure falls in a line, it stays with its cm" {
  figure = each("(4–32 cm)", "8 cm", "150 cm,")
  for before in 1..line_length {
    lines = wrapped(Line { text: "{"x".repeat(before)} {figure} of slack" })
    expect lines.count(line => line.text.contains(figure)) == 1
    expect lines.all(line => line.text.char_count() <= line_length)
  }
}

test "in no look does a line of the notes begin with cm" {
  for style in looks.all() {
    for line in blocks(style.hair, route.routes(style.hair)).flat_map(lines => lines) {
      expect (style.title, line.text.trim().starts_with("cm")) == (style.title, false)
    }
  }
}

fn voiced_words(lines: [Line]) -> List<(Text, Voice)> {
  lines.flat_map(line => line.text.words().list().map(word => (Text(word), line.voice)))
}

fn texts(hair: Hair, index: Size) -> List<Text> {
  block(hair, index, route.routes(hair))[1..].map(line => line.text)
}

test "the notes give a Join's figures for the whole bundle, and say where a section's ends went" {
  var hair = halves()
  add_steps(edit hair, 0, [join_at_nape([1]), :braid(Pattern.classic.weave(), 10)])
  expect texts(hair, 0) == [
    "96 locks of 80 cm",
    "1. Join, with B at the nape (3–31 cm)",
    "2. Braid, 10 passes: left over, right over (34 cm)",
    "Ends: 14–44 cm left free",
  ]

  expect texts(hair, 1) == ["96 locks of 80 cm", "Ends: joined to A at step 1"]
  hair.set_length(1, 10)
  expect texts(hair, 0)[3..] == [
    "This section could not finish step 1, Join. Section B is too short for it.",
    "Ends: 80 cm left free",
  ]

  expect texts(hair, 1) == ["96 locks of 10 cm", "Loose"]
}

test "two French braids end in one bun" {
  var hair = look("Boxer Braids")
  for section in 0..2 {
    hair.set_length(section, 100)
    hair.set_section(section, Section { steps: hair.sections[section].steps[..1] })
  }

  add_steps(edit hair, 0, [join_at_nape([1]), :coil(8)])
  expect [0, 1].all(section => texts(hair, section)[1].starts_with("1. French braid, 13 passes"))
  expect texts(hair, 0)[3] == "3. Coil, 2 turns (42 cm)"
  expect texts(hair, 1)[2] == "Ends: joined to A at step 2"
}

test "a Join lists its sections, and its stop names each one that's at fault" {
  var hair = look("Six Rivers")
  for section in 0..6 { hair.set_section(section, Section {}) }
  add_steps(edit hair, 0, [join_at_nape([1, 2]), join_at_nape([]), join_at_nape([3, 4, 5])])
  expect texts(hair, 0)[1..4].map(text => Text(text.cut_text(" (").0)) == [
    "1. Join, with B and C at the nape",
    "2. Join, at the nape",
    "3. Join, with D, E and F at the nape",
  ]

  for section in 3..6 { hair.set_length(section, 10) }
  add_steps(edit hair, 4, [:tie(30)])
  expect texts(hair, 0)[4]
    == "This section could not finish step 3, Join. Section E stopped earlier. Sections D and F are too short for it."
}

test "joined hair has just the passes that each section's notes tell of" (seed: u64) {
  set_time_limit(120s)
  hair = random_joins(seed)
  routes = route.routes(hair)
  woven =
    portrait.poses(routes, Air {}).flat_map(pose => pose.slices.filter(slice => slice.is_woven()))
  for index, found in routes {
    if found.locks.is_empty() { continue }
    told = block(hair, index, routes).flat_map(line => passes_told(line, found))
    expect told == woven.filter(slice => slice.section == index).map(pass_from_levels)
  }
}

test "the notes give a braid to the ends its passes, and no warning" {
  var hair = look("Loose Hair")
  add_steps(edit hair, 0, [:braid_to_ends(Pattern.classic.weave(), 12)])
  expect block(hair, 0, route.routes(hair))[2..] == [
    Line { text: "1. Braid, 11 passes to the ends: left over, right over (40–60 cm)" },
    Line { text: "Ends: 0–20 cm left free" },
  ]
}

test "a braid to the ends has no number if it has no hair for a pass, or isn't reached" {
  var hair = Hair(25)
  braid = Step.braid_to_ends(Pattern.classic.weave(), 12)
  add_steps(edit hair, 0, [braid, braid])
  expect texts(hair, 0)[1..4] == [
    "1. Braid, to the ends: left over, right over (ran out)",
    "2. Braid, to the ends: left over, right over (not reached)",
    "This section could not finish step 1, Braid. The hair is too short for it.",
  ]
}

// A section's notes after its letter, with her left and her right not told apart.
fn sideless_notes(hair: Hair, index: Size) -> List<Text> {
  block(hair, index, route.routes(hair)).map(line => {
    text = if line.voice == :heading { line.text.cut(' ').1 else "" } else { line.text }
    text.replace("Right ", "Left ").replace("the right ", "the left ")
  })
}

fn expect_listed_alike(hair: Hair, one: Size, other: Size) {
  expect sideless_notes(hair, one) == sideless_notes(hair, other)
  routes = route.routes(hair)
  expect offers(hair, routes, one).map(offer => offer.remedy)
    == offers(hair, routes, other).map(offer => offer.remedy)

  // Each lock has just what its opposite has left, to the millimeter.
  for member, lock in routes[one].locks {
    opposite = routes[other].locks.find(scalp.opposite(lock)) else panic("these are mirrored")
    expect routes[one].left[member] == routes[other].left[opposite]
  }
}

test "mirrored sections are listed alike, but for left and right" (seed: u64) {
  set_time_limit(120s)
  expect_listed_alike(random_mirrored(seed), 1, 2)
}

test "mirrored sections are listed alike when both have their middle on the middle line" {
  var hair = Hair(60)
  steps: Chain = [:gather(Spot { across: 0, back: 90 }), :braid(Pattern.classic.weave(), 1)]
  expect hair.add_section([0, 13, 14, 19], Section { steps })
  expect hair.add_section([1, 2, 15, 28], Section { steps })
  expect_listed_alike(hair, 1, 2)
}

test "with braids to the ends, the sides of Lantern Loops are listed alike at every length" {
  set_time_limit(120s)
  var hair = look("Lantern Loops")
  length = each(style.shortest..=style.longest)
  for index in 0..2 {
    var section = copy hair.sections[index]
    section.steps[1] = :braid_to_ends(Pattern.classic.weave(), 17)
    hair.set_section(index, section)
    hair.set_length(index, length)
  }

  expect_listed_alike(hair, 0, 1)
}
