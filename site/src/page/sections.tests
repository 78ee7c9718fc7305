import json
import test_tabs { BrowserTab, css }
import ../helpers/driving {
  chosen, cut, ends, grow_buttons, is_copper, open_look, open_salon, passes, reading, section_rows,
  stage_color, start_stroke, step_rows, stops, stroke, tick,
}
import ../rules/style { Style }

with test_tabs

const first_rows: List<Text> = [
  "Back 96 locks · loose",
  "Left front 38 locks · gather, braid, coil",
  "Right front 38 locks · gather, braid, coil",
  "Front 20 locks · loose",
]

test "a line parts the section that it's drawn across, and Undo joins it again" {
  tab = open_salon()
  expect section_rows(tab) == first_rows
  stroke(tab, (130.0, 20.0), (130.0, 120.0))
  expect section_rows(tab)
    == ["Right back 48 locks · loose"] + first_rows[1..] + ["Left back 48 locks · loose"]
  expect chosen(tab) == ["E"] and tab.texts(css("#chart .letter")) == ["A", "B", "C", "D", "E"]
  tab.click("Undo")
  expect section_rows(tab) == first_rows and chosen(tab) == ["D"]
}

test "a tap chooses a section, and a line that misses the scalp is explained" {
  tab = open_salon()
  stroke(tab, (130.0, 220.0), (132.0, 221.0))
  expect chosen(tab) == ["D"]

  // This is the corner between four cells.
  stroke(tab, (130.0, 107.6), (130.0, 107.6))
  expect chosen(tab) == ["A"]
  stroke(tab, (2.0, 2.0), (30.0, 2.0))
  expect tab.is_visible("That parting doesn't divide a section. Draw it right across one.")
  expect section_rows(tab) == first_rows and tab.is_disabled("Undo")
}

test "a parting that's interrupted isn't made" {
  tab = open_salon()
  start_stroke(tab, (130.0, 20.0), (130.0, 120.0))
  tab.press("escape")
  tab.pointer_up()
  tab.finger_down(css("#chart"), 130.0, 20.0)
  tab.finger_move(css("#chart"), 130.0, 120.0)
  tab.cancel_touch()
  expect section_rows(tab) == first_rows and tab.count(css("#chart line")) == 0
}

test "a new section is brushed in from its neighbors, and one stroke is one step to undo" {
  tab = open_salon()
  tab.click("New")
  tab.click("Brush in a new section")
  expect section_rows(tab)[4] == "No hair 0 locks · loose"

  // This goes down the two middle columns, and takes 12 locks from A, and 4 from each of the
  // others.
  start_stroke(tab, (130.0, 16.0), (130.0, 100.0))
  tab.point_at(css("#chart"), 130.0, 240.0)
  tab.pointer_up()
  counts = section_rows(tab)
    .map(row => row.words().list().first_where(word => word.to_int() is not none) else "")
  expect counts == ["84", "34", "34", "16", "24"]
  tab.click("Undo")
  expect section_rows(tab) == first_rows + ["No hair 0 locks · loose"]
}

test "sections are removed down to the last, and made again from the menu" {
  tab = open_salon()
  for _ in 0..3 { tab.click("Remove") }
  expect section_rows(tab) == ["Whole head 192 locks · loose"] and tab.is_disabled("Remove")
  tab.click("Mirror")
  expect tab.is_visible("This section is the same on both sides, so it's its own mirror image.")
  tab.click("New")
  tab.click("Part front from back")
  tab.click("New")
  tab.click("Part left from right")
  expect section_rows(tab)
    == ["Back 96 locks · loose", "Right front 48 locks · loose", "Left front 48 locks · loose"]
}

test "a ninth section is refused, and nothing else changes" {
  set_time_limit(120s)
  tab = open_look("Six Rivers")
  for section in ["A", "F"] {
    for control in ["Section {section}", "New", "Part front from back"] { tab.click(control) }
  }

  for control in ["New", "Brush in a new section"] { tab.click(control) }
  expect tab.is_visible("There are eight sections already. Remove one to make room.")
  expect chosen(tab) == ["H"] and tab.attribute("Part", "aria-pressed") == "true"
  tab.click("Undo")
  expect section_rows(tab).size == 7
}

test "the head shows the sections' colors while the pointer is on the chart" {
  tab = open_salon()
  tab.click("Front")
  expect is_copper(stage_color(tab, 0.5, 0.27))
  tab.hover(css("#chart"))
  fringe = stage_color(tab, 0.5, 0.27)
  expect fringe.b > fringe.r and fringe.r > fringe.g
}

fn saved_lengths(tab: BrowserTab) -> List<Int> {
  saved = json.try_decode<Style>(tab.stored(:local, "style") else "") else panic("a style is saved")
  saved.hair.locks.map(lock => Int(lock.length))
}

test "no way of dividing the scalp cuts or grows a lock" {
  tab = open_salon()
  tab.type("Hair length", "90")
  lengths = saved_lengths(tab)
  expect Set.of(lengths).size == 4

  // B is mirrored onto C, which is shorter. Each later change mixes locks of different lengths.
  tab.click("Mirror")
  expect chosen(tab) == ["C"] and saved_lengths(tab) == lengths
  tab.click("Section D")
  tab.click("Remove")
  expect section_rows(tab).size == 3 and saved_lengths(tab) == lengths
  tab.click("New")
  tab.click("Part front from back")
  expect section_rows(tab).size == 4 and saved_lengths(tab) == lengths
  stroke(tab, (130.0, 20.0), (130.0, 120.0))
  expect section_rows(tab).size == 5 and saved_lengths(tab) == lengths
  rows = section_rows(tab)
  tab.click("Brush")
  stroke(tab, (130.0, 16.0), (130.0, 240.0))
  expect section_rows(tab) != rows and saved_lengths(tab) == lengths
}

fn saved_locks_of(tab: BrowserTab, section: Size) -> List<Int> {
  saved = json.try_decode<Style>(tab.stored(:local, "style") else "") else panic("a style is saved")
  saved.hair.locks_of(section)
}

test "a new section can be brushed in with the keyboard alone" {
  tab = open_salon()
  tab.click("New")
  tab.click("Brush in a new section")
  tab.press_in("Brush", "tab")
  expect tab.is_focused(css("#chart"))
  tab.press("space")
  expect section_rows(tab)[4] == "Crown 1 lock · loose"
}

test "the keys reach each edge of the scalp, and brush just the locks that they're asked to" {
  set_time_limit(120s)
  tab = open_salon()
  tab.click("New")
  tab.click("Brush in a new section")
  tab.focus(css("#chart"))

  // Each run goes past an edge. The hairline is at the bottom, and her right is on the left.
  for (key, count) in [("down", 8), ("left", 10), ("up", 13), ("right", 17), ("down", 13)] {
    for _ in 0..count { tab.press(key) }
    tab.press("space")
  }

  expect saved_locks_of(tab, 4) == [0, 8, 15, 176, 191]
  for key in ["shift+up", "shift+left", "left", "shift+up"] { tab.press(key) }
  expect saved_locks_of(tab, 4) == [0, 8, 15, 30, 31, 45, 176, 191]
  tab.press("ctrl+z")
  expect saved_locks_of(tab, 4) == [0, 8, 15, 30, 31, 176, 191]
}

test "with Part, the keys choose a section and show the colors, as the pointer does" {
  tab = open_salon()
  tab.click("Front")
  tab.focus(css("#chart"))
  for key in ["shift+left", "shift+down", "space"] { tab.press(key) }
  expect chosen(tab) == ["C"] and section_rows(tab) == first_rows
  fringe = stage_color(tab, 0.5, 0.27)
  expect fringe.b > fringe.r
  tab.press("tab")
  expect is_copper(stage_color(tab, 0.5, 0.27))
}

test "Mirror carries a change to the other side" {
  tab = open_salon()
  tab.click("Remove step 3")
  tab.click("Mirror")
  expect section_rows(tab)[2] == "Right front 38 locks · gather, braid"
  expect step_rows(tab)[0] == "1. Gather 3–14 cm at the right crown"
}

test "Mirror copies the tick, and each side works out its own number" {
  set_time_limit(120s)
  tab = open_look("Boxer Braids")
  tick(tab, "A", 2)
  tab.click("Mirror")
  expect passes(tab, "A") == "17 passes to the ends" and passes(tab, "B") == "17 passes to the ends"
  cut(tab, "B", 60)
  expect passes(tab, "A") == "17 passes to the ends" and passes(tab, "B") == "7 passes to the ends"
  expect stops(tab).is_empty()
}

// A section's steps and ends, with her left and her right not told apart.
fn listing(tab: BrowserTab, section: Str) -> List<Text> {
  ending = ends(tab, section)
  step_rows(tab).map(row => row.replace("the right ", "the left ")) + [ending]
}

test "mirrored sides have the same passes, figures and ends" {
  set_time_limit(120s)
  tab = open_look("Boxer Braids")
  expect listing(tab, "A") == listing(tab, "B")
  for control in ["Lookbook", "Lantern Loops"] { tab.click(control) }
  tick(tab, "A", 2)
  tab.click("Mirror")
  expect listing(tab, "A") == listing(tab, "B")
  expect passes(tab, "B") == "24 passes to the ends"
}

test "mirrored sides run out together, and are offered the same Grow" {
  set_time_limit(120s)
  tab = open_look("Two Moons")
  for section in ["B", "C"] { cut(tab, section, 46) }
  expect stops(tab).is_empty()
  for section in ["B", "C"] { cut(tab, section, 45) }
  expect stops(tab) == ["B", "C"].map(section => {
    "Section {section} could not finish step 2, Braid. The first locks ran out after 16 of 17 passes."
  })

  expect grow_buttons(tab) == ["Grow to 46 cm", "Grow to 46 cm"]
}

test "Mirror takes a ring and a slack loop to the other side, with the same figures" {
  set_time_limit(120s)
  tab = open_look("Loose Hair")
  for control in ["New", "Part left from right", "Section A", "Add Gather"] { tab.click(control) }
  tab.type("Across", "-46")
  expect reading(tab, "Across") == "92% to her right"
  tab.click("Add Pin")
  tab.type("Slack", "20")
  expect reading(tab, "Slack") == "a loop of 20 cm"
  tab.click("Mirror")
  for (section, side) in [("A", "right"), ("B", "left")] {
    tab.click("Section {section}")
    expect step_rows(tab) == [
      "1. Gather 2–19 cm at the {side} ear",
      "2. Pin 25 cm at the {side} nape, with 20 cm of slack",
    ]
  }
}
