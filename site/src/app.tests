import test_tabs { BrowserTab, becomes_true, css }
import ./helpers/driving { ends, open_look, open_salon, step_rows, stops }

with test_tabs

// This is README.md's example, so change them together.
test "loose hair becomes two mirrored braids, and is saved as a sheet" {
  set_time_limit(120s)
  tab = open_look("Loose Hair")
  tab.type("Hair length", "80")
  for control in ["New", "Part left from right"] { tab.click(control) }
  for control in ["Section A", "Add French braid", "Add Braid", "To the ends"] {
    tab.click(control)
  }

  tab.click("Mirror")
  for (section, side) in [("A", "right"), ("B", "left")] {
    expect ends(tab, section) == "2–38 cm left free"
    expect step_rows(tab) == [
      "1. French braid 4–39 cm 13 passes to the {side} nape: left over, right over",
      "2. Braid 38–39 cm 15 passes to the ends: left over, right over",
    ]
  }

  expect stops(tab).is_empty()
  tab.click("Ink a sheet")
  tab.type("Name of the style", "Two Plaits")
  tab.click("Save sheet")
  expect becomes_true(
    10s,
    () => tab.is_visible("Saved as two-plaits.png, and kept in the lookbook."),
  )
  expect tab.downloads().map(file => file.name) == ["two-plaits.png"]
}

fn is_dyed(tab: BrowserTab, dye: Str) -> Bool { tab.attribute(dye, "aria-pressed") == "true" }

test "Ctrl+Z undoes a change, and both Ctrl+Y and Ctrl+Shift+Z redo one" {
  tab = open_salon()
  for dye in ["Rose", "Lagoon"] { tab.click(dye) }
  for _ in 0..2 { tab.press("ctrl+z") }
  expect is_dyed(tab, "Copper")
  tab.press("ctrl+y")
  expect is_dyed(tab, "Rose") and tab.is_enabled("Redo")
  tab.press("ctrl+shift+z")
  expect is_dyed(tab, "Lagoon") and tab.is_disabled("Redo")
}

test "the page fits a phone, a tablet and a laptop" {
  tab = open_salon()
  for (width, height) in [(360, 740), (820, 1100), (1100, 700)] {
    tab.resize(width, height)
    expect not tab.overflows_horizontally(css("html"))
      and not tab.overflows_horizontally(css(".panel"))
    expect tab.bounding_box(css("#head")).height > 300.0
  }
}

test "nothing that's pressed at random breaks the page" {
  set_time_limit(180s)
  tab = open_salon()
  tab.set_frame_rate(4)
  tab.run_random_steps(80)
}
