import test_tabs { BrowserTab, TestColor, css, wait }
import ../helpers { open_salon }

with test_tabs

// The color at a pixel of the sheet, which is 2400 wide.
fn sheet_color(tab: BrowserTab, x: F64, y: F64) -> TestColor {
  wait(300ms)
  scale = tab.bounding_box(css("#sheet")).width / 2400.0
  tab.color_at(css("#sheet"), x * scale, y * scale)
}

fn is_skin(color: TestColor) -> Bool { color.r > 235 and 195 < color.b < 225 }

fn is_hair(color: TestColor) -> Bool { color.r > color.b + 70 }

test "the sheet has her face, her profile and the back of her head, in that order" {
  tab = open_salon()
  tab.click("Ink a sheet")

  // These are at the level of her mouth. In the side view, hair is on the left and skin on the
  // right.
  expect is_skin(sheet_color(tab, 415.0, 620.0))
  expect is_hair(sheet_color(tab, 1090.0, 620.0)) and is_skin(sheet_color(tab, 1280.0, 620.0))
  expect is_hair(sheet_color(tab, 1885.0, 620.0))
  tab.click("Color wash")
  expect not is_hair(sheet_color(tab, 1885.0, 620.0))
}

test "the sheet is saved as a picture, under the name that was just typed" {
  tab = open_salon()
  tab.click("Ink a sheet")
  tab.type("Name of the style", "Zoë / No. 2")
  tab.click("Save sheet")
  expect test_tabs.becomes_true(10s, () => tab.downloads().size == 1)
  file = tab.downloads()[0]
  expect file.name == "zoë-no-2.png"
  expect file.body[1..4] == "PNG".bytes and file.body.be32(16) == 2400 and file.body.size > 200_000
}

test "a style with no name is still saved" {
  tab = open_salon()
  tab.click("Ink a sheet")
  tab.type("Name of the style", " ")
  tab.click("Save sheet")
  expect test_tabs.becomes_true(
    10s,
    () => tab.downloads().map(file => file.name) == ["portrait.png"],
  )
  tab.press("escape")
  expect tab.count(css("#sheet")) == 0
}

test "the sheet has the gravity that's on the stage" {
  tab = open_salon()
  tab.click("Ink a sheet")
  expect not has_hair_beside_her(tab)
  tab.click("Close")
  tab.type("Gravity", "0")
  tab.click("Ink a sheet")
  expect has_hair_beside_her(tab)
}

// This is well out to the side of the front view, above the shoulder.
fn has_hair_beside_her(tab: BrowserTab) -> Bool {
  [700.0, 720.0, 740.0].any(y => is_hair(sheet_color(tab, 230.0, y)))
}
