import test_tabs { BrowserTab, wait }
import ../helpers/driving { is_copper, open_salon, reading, stage_color }

with test_tabs

test "without gravity, the hair leaves the shoulders for the air beside her" {
  tab = open_salon()
  tab.click("Front")
  expect stage_color(tab, 0.25, 0.5).a == 0
  tab.type("Gravity", "0")
  expect reading(tab, "Gravity") == "0%, weightless"
  expect is_copper(stage_color(tab, 0.25, 0.5))
}

test "a dye colors the hair, and can be undone and redone" {
  tab = open_salon()
  tab.click("Back")
  expect tab.is_disabled("Undo")
  tab.click("Lagoon")
  dyed = stage_color(tab, 0.47, 0.42)
  expect dyed.b > dyed.r
  tab.press("ctrl+z")
  expect is_copper(stage_color(tab, 0.47, 0.42)) and tab.is_disabled("Undo")
  tab.click("Redo")
  expect stage_color(tab, 0.47, 0.42) == dyed
}

test "one drag of a slider is one step to undo" {
  tab = open_salon()
  tab.point_at("Curl", 120.0, 8.0)
  tab.pointer_down()
  for x in [160.0, 200.0, 250.0] { tab.point_at("Curl", x, 8.0) }
  tab.pointer_up()
  expect reading(tab, "Curl").ends_with("ringlets")
  tab.click("Undo")
  expect reading(tab, "Curl") == "35%, waves" and tab.is_disabled("Undo")
}

test "the style outlasts a reload, and another tab's change can't be undone from this one" {
  tab = open_salon()
  tab.type("Gravity", "17")
  tab.reload()
  expect reading(tab, "Gravity") == "17%, the Moon"
  tab.click("Rose")
  open_salon().type("Gravity", "50")
  wait(300ms)
  expect reading(tab, "Gravity") == "50%" and tab.is_disabled("Undo")
}

test "a damaged save gives way to the first look" {
  tab = open_salon()
  tab.store(:local, "style", `{"hair":{"locks":[],"sections":[]}}`)
  tab.reload()
  expect reading(tab, "Curl") == "35%, waves"
}

// How many of a row of points, across the back of her head, have hair on them.
fn breadth(tab: BrowserTab) -> Int {
  List
    .filled_by(15, i => stage_color(tab, 0.12 + 0.0125 * F64(i), 0.55))
    .count(color => color.a == 255)
}

test "curl makes loose hair fuller" {
  tab = open_salon()
  tab.click("Back")
  tab.click("Close up")
  tab.type("Curl", "0")
  straight = breadth(tab)
  tab.type("Curl", "100")
  expect breadth(tab) >= straight + 3
}
