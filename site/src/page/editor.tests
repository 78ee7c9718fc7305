import test_tabs { css }
import ../helpers/driving {
  add_ticked_braid, cut, ends, grow_buttons, open_look, passes, reading, section_rows, step_rows,
  stops, tick,
}

with test_tabs

test "ticking a braid that runs out finishes it, and hides its slider" {
  set_time_limit(120s)
  tab = open_look("Loose Hair")
  tab.click("Add Braid")
  expect not tab.is_checked("To the ends") and tab.is_visible("Passes") and stops(tab).size == 1
  tab.click("To the ends")
  expect stops(tab).is_empty() and not tab.is_visible("Passes") and tab.is_focused("To the ends")
  expect step_rows(tab) == ["1. Braid 40–60 cm 11 passes to the ends: left over, right over"]
  expect ends(tab, "A") == "0–20 cm left free"
}

test "the number keeps up with the length, and unticking brings back the one that was set" {
  set_time_limit(120s)
  tab = open_look("Loose Hair")
  add_ticked_braid(tab)
  tab.type("Hair length", "100")
  expect step_rows(tab)[0].contains(" 22 passes to the ends")
  tab.type("Hair length", "40")
  expect step_rows(tab)[0].contains(" 5 passes to the ends")
  tab.reload()
  expect step_rows(tab)[0].contains(" 5 passes to the ends")
  tick(tab, "A", 1)
  expect reading(tab, "Passes") == "12 passes" and grow_buttons(tab) == ["Grow to 63 cm"]
  expect stops(tab)
    == ["Section A could not finish step 1, Braid. The first locks ran out after 5 of 12 passes."]
  tab.click("Undo")
  expect tab.is_checked("To the ends") and stops(tab).is_empty()
}

test "the tick and the number that was set outlast a new weave and a turn in the lookbook" {
  set_time_limit(240s)
  tab = open_look("Loose Hair")
  tab.click("Add Braid")
  tab.type("Passes", "7")
  tab.click("To the ends")
  tab.click("left crossing 1: over")
  for card in ["[aria-label=Looks] li:first-child", ".kept li"] {
    tab.click("Lookbook")
    tab.click(css("{card} .look"))
  }

  expect step_rows(tab)[0].ends_with(" 11 passes to the ends: left under, right over")
  tick(tab, "A", 1)
  expect step_rows(tab)[0].ends_with(" 7 passes: left under, right over")
}

test "the number keeps up with a ring" {
  set_time_limit(120s)
  tab = open_look("Side Fishtail")
  tick(tab, "A", 2)
  expect passes(tab, "A") == "19 passes to the ends"
  tab.click("Edit step 1")
  tab.type("Across", "0")
  tab.type("Hairline to nape", "45")
  expect passes(tab, "A") == "25 passes to the ends"
}

test "after a Join, the number goes by the whole bundle" {
  set_time_limit(120s)
  tab = open_look("Loose Hair")
  tab.type("Hair length", "80")
  for control in ["New", "Part left from right", "Section A", "Add Join", "Join with B"] {
    tab.click(control)
  }

  add_ticked_braid(tab)
  expect passes(tab, "A") == "14 passes to the ends"
  cut(tab, "B", 50)
  tab.click("Section A")
  expect step_rows(tab)[1] == "2. Braid 17 cm 5 passes to the ends: left over, right over"
  expect stops(tab).is_empty() and reading(tab, "Hair length") == "80 cm"
  tab.click("Add Tie")
  expect tab.texts(css(".stop small"))
    == ["Growing just B wouldn't leave enough after a braid to the ends."]
}

test "a coil winds up a braid to the ends, and the other side keeps its passes" {
  set_time_limit(120s)
  tab = open_look("Two Moons")
  expect passes(tab, "B") == "17 passes"
  tick(tab, "B", 2)
  expect passes(tab, "B") == "25 passes to the ends" and stops(tab).is_empty()
  expect step_rows(tab)[2] == "3. Coil none extra 2 turns" and ends(tab, "B") == "1–13 cm tucked in"
  expect passes(tab, "C") == "17 passes"
}

test "a braid to the ends has 80 passes at most" {
  set_time_limit(120s)
  tab = open_look("Confluence")
  cut(tab, "C", 150)
  add_ticked_braid(tab)
  expect step_rows(tab)[0].contains(" 80 passes to the ends") and stops(tab).is_empty()
  expect ends(tab, "C") == "47–51 cm left free"
}

test "a braid has all of its strands, even in a section of one lock" {
  set_time_limit(120s)
  tab = open_look("Loose Hair")
  for control in ["New", "Brush in a new section"] { tab.click(control) }
  tab.press_in(css("#chart"), "space")
  expect section_rows(tab)[1] == "Crown 1 lock · loose"
  tab.click("Add Braid")
  tab.type("Pattern", "Five-strand")
  expect step_rows(tab) == ["1. Braid 10 cm 12 passes: left over under, right over under"]
  expect ends(tab, "B") == "50 cm left free"
}
