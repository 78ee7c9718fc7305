import test_tabs { BrowserTab, becomes_true, css }
import ../helpers { open_salon, reading, section_rows }

with test_tabs

fn save_sheet(tab: BrowserTab, name: Str) {
  saved = tab.downloads().size
  tab.click("Ink a sheet")
  tab.type("Name of the style", name)
  tab.click("Save sheet")
  expect becomes_true(10s, () => tab.downloads().size > saved)
  tab.click("Close")
}

fn kept(tab: BrowserTab) -> List<Text> { tab.texts(css(".kept li")) }

test "a look replaces the style, and Undo brings it back" {
  tab = open_salon()
  tab.click("Section D")
  tab.click("Lookbook")
  tab.click("Boxer Braids")
  expect section_rows(tab)
    == ["Left side 96 locks · French braid, braid", "Right side 96 locks · French braid, braid"]
  tab.click("Undo")
  expect section_rows(tab).size == 4
}

test "saved portraits are listed once each, newest first, and outlast a reload" {
  set_time_limit(120s)
  tab = open_salon()
  tab.type("Gravity", "17")
  save_sheet(tab, "Moon")
  save_sheet(tab, "Moon")
  tab.type("Gravity", "38")
  save_sheet(tab, "Mars")
  tab.reload()
  tab.click("Lookbook")
  expect becomes_true(5s, () => kept(tab) == ["Mars", "Moon"])
  tab.click("Moon")
  expect reading(tab, "Gravity") == "17%, the Moon"
}

test "a removed portrait can be put back" {
  tab = open_salon()
  save_sheet(tab, "Moon")
  tab.click("Lookbook")
  tab.click("Remove Moon")
  expect kept(tab).is_empty()
    and tab.is_visible("When you save a sheet, its style is kept here too.")
  tab.click("Put back")
  expect kept(tab) == ["Moon"]
}

test "a style that a look replaced can be got back after a reload" {
  tab = open_salon()
  tab.click("Ink a sheet")
  tab.type("Name of the style", "Mine")
  tab.click("Close")
  tab.click("Add Tie")
  tab.click("Lookbook")
  tab.click("Boxer Braids")
  tab.reload()
  tab.click("Lookbook")
  expect becomes_true(5s, () => kept(tab) == ["Mine"])
  tab.click("Mine")
  expect section_rows(tab)[1] == "Left front 38 locks · gather, braid, coil, tie"
}
