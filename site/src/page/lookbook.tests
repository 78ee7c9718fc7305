import test_tabs { BrowserTab, becomes_true, css, wait }
import ../helpers/driving { open_salon, reading, section_rows }

with test_tabs

fn save_sheet(tab: BrowserTab, name: Str) {
  saved = tab.downloads().size
  tab.click("Ink a sheet")
  tab.type("Name of the style", name)
  tab.click("Save sheet")
  expect becomes_true(10s, () => tab.downloads().size > saved)
  tab.click("Close")
}

fn kept(tab: BrowserTab) -> List<Text> { tab.texts(css(".kept li")) }

test "a look replaces the style, and Undo brings it back" {
  set_time_limit(120s)
  tab = open_salon()
  tab.click("Section D")
  tab.click("Lookbook")
  tab.click("Boxer Braids")
  expect section_rows(tab)
    == ["Left side 96 locks · French braid, braid", "Right side 96 locks · French braid, braid"]
  tab.click("Undo")
  expect section_rows(tab).size == 4
}

test "saved portraits are listed once each, newest first, and outlast a reload" {
  set_time_limit(120s)
  tab = open_salon()
  tab.type("Gravity", "17")
  save_sheet(tab, "Moon")
  save_sheet(tab, "Moon")
  tab.type("Gravity", "38")
  save_sheet(tab, "Mars")
  tab.reload()
  tab.click("Lookbook")
  expect becomes_true(5s, () => kept(tab) == ["Mars", "Moon"])
  tab.click("Moon")
  expect reading(tab, "Gravity") == "17%, the Moon"
}

test "a removed portrait can be put back" {
  set_time_limit(120s)
  tab = open_salon()
  save_sheet(tab, "Moon")
  tab.click("Lookbook")
  tab.click("Remove Moon")
  expect kept(tab).is_empty()
    and tab.is_visible("Your style is kept here when you save its sheet, or choose another.")
  tab.click("Put back")
  expect kept(tab) == ["Moon"]
}

test "a style that a look replaced can be got back after a reload" {
  set_time_limit(120s)
  tab = open_salon()
  tab.click("Ink a sheet")
  tab.type("Name of the style", "Mine")
  tab.click("Close")
  tab.click("Add Tie")
  tab.click("Lookbook")
  tab.click("Boxer Braids")
  tab.reload()
  tab.click("Lookbook")
  expect becomes_true(5s, () => kept(tab) == ["Mine"])
  tab.click("Mine")
  expect section_rows(tab)[1] == "Left front 38 locks · gather, braid, coil, tie"
}

fn worn(tab: BrowserTab) -> Text { tab.stored(:local, "style") else panic("a style is saved") }

fn choose(tab: BrowserTab, card: Str) {
  tab.click("Lookbook")
  tab.click(css("{card} .look"))
}

test "the lookbook has each style of her own that it replaced, once, and no look" {
  set_time_limit(240s)
  (look, oldest) = ("[aria-label=Looks] li:nth-child(2)", ".kept li:last-child")
  tab = open_salon()
  var made = List<Text>()

  // She changes the first look, then another, and then a portrait, which a second tab replaces.
  for turn, card in [look, oldest, look] {
    tab.type("Gravity", "{90 - turn}")
    made.push(worn(tab))
    chooser = if turn == 2 { open_salon() } else { tab }
    choose(chooser, card)

    // This time she hasn't changed what's replaced, so there's nothing new to keep.
    chooser.click("Lookbook")
    expect becomes_true(5s, () => kept(chooser).size == made.size)
    chooser.click(css("{card} .look"))
  }

  tab.reload()
  for index, style in made.reversed() {
    choose(tab, ".kept li:nth-child({index + 1})")
    expect worn(tab) == style
  }
}

test "a portrait that's saved again before it's put back is listed once" {
  set_time_limit(120s)
  tab = open_salon()
  save_sheet(tab, "Moon")
  tab.click("Lookbook")
  tab.click("Remove Moon")
  tab.click("Close")
  save_sheet(tab, "Moon")
  tab.click("Put back")
  tab.click("Lookbook")
  expect kept(tab) == ["Moon"]
}

const kept_notice = "Saved as moon.png, and kept in the lookbook."

test "a sheet that's saved when the device is full isn't said to be kept" {
  set_time_limit(120s)
  tab = open_salon()
  tab.set_storage_full(true)
  save_sheet(tab, "Moon")
  wait(1s)
  expect tab.is_visible("Your changes couldn't be saved on this device.")
  expect not tab.is_visible(kept_notice)
}

// Each case says whether the device is full, for two saves of the same sheet.
test "a portrait is said to be kept, and outlasts a reload, just if some save had room" {
  set_time_limit(120s)
  fullness = each([true, true], [true, false], [false, true])
  tab = open_salon()
  var had_room = false
  for is_full in fullness {
    wait(6s)
    tab.set_storage_full(is_full)
    save_sheet(tab, "Moon")
    had_room = had_room or not is_full
    wait(1s)
    expect tab.is_visible(kept_notice) == had_room
    expect tab.is_visible("Saved as moon.png, but the lookbook couldn't keep it.") == not had_room
  }

  tab.reload()
  tab.click("Lookbook")
  wait(1s)
  expect kept(tab).has("Moon") == had_room
}
