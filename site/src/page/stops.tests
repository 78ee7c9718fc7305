import test_tabs { BrowserTab, css }
import ../helpers/driving {
  add_ticked_braid, cut, grow_buttons, open_look, open_salon, reading, step_rows, stops, tick,
}

with test_tabs

test "each section that stops is named, and growing one leaves the other's stop" {
  tab = open_salon()
  tab.type("Hair length", "40")
  tab.click("Section C")
  tab.type("Hair length", "5")
  other = "Section C could not finish step 1, Gather. The hair is too short for it."
  expect stops(tab) == [
    "Section B could not finish step 2, Braid. The first locks ran out after 13 of 17 passes.",
    other,
  ]

  tab.click("Grow to 46 cm in section B")
  expect stops(tab) == [other]
}

test "Grow lengthens the section that stopped, whichever is chosen" {
  tab = open_salon()
  tab.type("Hair length", "40")
  tab.click("Section D")
  tab.click("Grow to 46 cm in section B")
  expect stops(tab).is_empty() and reading(tab, "Hair length") == "7 cm"
}

test "Grow is offered for a first pass, and for a later step only if it finishes that" {
  set_time_limit(120s)
  tab = open_look("Loose Hair")
  add_ticked_braid(tab)
  tab.type("Hair length", "25")
  tab.click("Grow to 26 cm in section A")
  expect step_rows(tab)[0].contains(" 1 pass to the ends") and stops(tab).is_empty()
  tab.type("Hair length", "60")
  tab.click("Add Tie")
  expect stops(tab) == ["Section A could not finish step 2, Tie. The hair is too short for it."]
  expect grow_buttons(tab).is_empty()
  expect tab.texts(css(".stop small"))
    == ["Growing it wouldn't leave enough after a braid to the ends."]
  tab.type("Drop", "2")
  tab.click(css(".stop button"))
  expect stops(tab).is_empty()
}

// Loose Hair with a Gather at this level, a ticked Braid and a French braid, which is left open.
fn french_after_ends(length: Int, level: Int) -> BrowserTab {
  tab = open_look("Loose Hair")
  cut(tab, "A", length)
  tab.click("Add Gather")
  tab.type("Hairline to nape", "{level}")
  add_ticked_braid(tab)
  tab.click("Add French braid")
  tab
}

test "Grow isn't offered if a longer braid would leave the French braid no room" {
  set_time_limit(120s)
  tab = french_after_ends(60, 10)
  expect step_rows(tab)[2] == "3. French braid ran out 4 passes to the nape: left over, right over"
  expect stops(tab)
    == ["Section A could not finish step 3, French braid. The hair is too short for it."]
  expect grow_buttons(tab).is_empty()
  expect tab.texts(css(".stop small"))
    == ["Growing it wouldn't leave enough after a braid to the ends."]

  tick(tab, "A", 2)
  tab.type("Passes", "8")
  tab.click("Grow to 73 cm in section A")
  expect step_rows(tab)[2].contains(" 4 passes to the nape") and stops(tab).is_empty()
}

test "Grow is still offered if it leaves the French braid a pass" {
  set_time_limit(120s)
  tab = french_after_ends(40, 20)
  tab.type("Hairline to nape", "80")
  tab.click("Grow to 58 cm in section A")
  expect step_rows(tab)[2].contains(" 1 pass to the nape") and stops(tab).is_empty()
}

test "Grow for a later step may leave an earlier French braid unwoven, and the page warns of it" {
  set_time_limit(120s)
  tab = french_after_ends(28, 45)
  tab.type("Hairline to nape", "56")
  tab.click("Add Coil")
  expect step_rows(tab)[2].contains(" 1 pass to the back")
  expect step_rows(tab)[3].starts_with("4. Coil ran out") and grow_buttons(tab) == ["Grow to 65 cm"]
  tab.click("Grow to 65 cm in section A")
  expect step_rows(tab)[1].contains(" 12 passes to the ends")
  expect step_rows(tab)[2].ends_with("to the back: not woven")
  expect step_rows(tab)[3].starts_with("4. Coil 3 cm")
  expect stops(tab) == [
    "Section A has no room to weave step 3, French braid. "
      + "Move its ring further along, or shorten the steps before it.",
  ]
}
