import json
import test_tabs { BrowserTab, TestColor, css, wait }
import ../helpers/driving { open_look, open_salon }
import ../rules/scalp { Spot }
import ../rules/steps { Step }
import ../rules/style { Hair, Section, Style }
import ../rules/weave { Pattern }
import ../shape/route
import ./notes

with test_tabs

// The sheet is 2400 pixels wide, and the dialog shows it smaller, at this scale.
data Preview { tab: read BrowserTab, scale: F64 }

// Waits for the sheet to be inked.
fn preview(tab: BrowserTab) -> Preview {
  wait(300ms)
  Preview { tab, scale: tab.bounding_box(css("#sheet")).width / 2400.0 }
}

// The color at a pixel of the full-size sheet.
fn Preview.color(self, x: F64, y: F64) -> TestColor {
  @tab.color_at(css("#sheet"), x * @scale, y * @scale)
}

fn is_skin(color: TestColor) -> Bool { color.r > 235 and 195 < color.b < 225 }

fn is_hair(color: TestColor) -> Bool { color.r > color.b + 70 }

test "the sheet has her face, her profile and the back of her head, in that order" {
  tab = open_salon()
  tab.click("Ink a sheet")

  // These are at the level of her mouth. In the side view, hair is on the left and skin on the
  // right.
  expect is_skin(preview(tab).color(415.0, 620.0))
  expect is_hair(preview(tab).color(1090.0, 620.0)) and is_skin(preview(tab).color(1280.0, 620.0))
  expect is_hair(preview(tab).color(1885.0, 620.0))
  tab.click("Color wash")
  expect not is_hair(preview(tab).color(1885.0, 620.0))
}

test "the sheet is saved as a picture, under the name that was just typed" {
  tab = open_salon()
  tab.click("Ink a sheet")
  tab.type("Name of the style", "Zoë / No. 2")
  tab.click("Save sheet")
  expect test_tabs.becomes_true(10s, () => tab.downloads().size == 1)
  file = tab.downloads()[0]
  expect file.name == "zoë-no-2.png"
  expect file.body[1..4] == "PNG".bytes and file.body.be32(16) == 2400 and file.body.size > 200_000
}

test "a style with no name is still saved" {
  tab = open_salon()
  tab.click("Ink a sheet")
  tab.type("Name of the style", " ")
  tab.click("Save sheet")
  expect test_tabs.becomes_true(
    10s,
    () => tab.downloads().map(file => file.name) == ["portrait.png"],
  )
  tab.press("escape")
  expect tab.count(css("#sheet")) == 0
}

test "the sheet has the gravity that's on the stage" {
  tab = open_salon()
  tab.click("Ink a sheet")
  expect not has_hair_beside_her(tab)
  tab.click("Close")
  tab.type("Gravity", "0")
  tab.click("Ink a sheet")
  expect has_hair_beside_her(tab)
}

// This is well out to the side of the front view, above the shoulder.
fn has_hair_beside_her(tab: BrowserTab) -> Bool {
  [700.0, 720.0, 740.0].any(y => is_hair(preview(tab).color(230.0, y)))
}

// Looks along a line of the notes for the first stroke of a letter, and gives its color.
fn ink_of_line(shown: Preview, left: F64, baseline: F64) -> Text {
  for offset in 0..70 {
    color = shown.color(left + F64(offset), baseline - 6.0)
    if color.g < 110 {
      return if color.r > color.g + 70 { "red" } else { "black" }
    }
  }

  "blank"
}

// Six strips of the scalp, so that the notes take two rows. B has a French braid with no room, C
// stops, and F does both.
fn troubled_hair() -> Hair {
  nape = Spot { across: 0, back: 95 }
  crowded: List<Step> = [:tie(30), :french_braid(Pattern.classic.weave(), nape)]
  too_long: List<Step> = [:braid(Pattern.classic.weave(), 80)]
  var hair = Hair(60)
  for strip, steps in [crowded, too_long, [], [:tie(5)], crowded + too_long] {
    locks = hair.locks_of(0).filter(lock => lock % scalp.columns == strip)
    expect hair.add_section(locks, Section { steps })
  }

  hair
}

test "every line of the notes is painted on the sheet, and the warnings are in red" {
  set_time_limit(120s)
  hair = troubled_hair()
  blocks = notes.blocks(hair, route.routes(hair))
  expect blocks.map(block => Int(block.count(line => line.voice == :warning))) == [0, 2, 3, 0, 0, 5]
  tab = open_salon()
  tab.store(:local, "style", json.encode(Style { hair }))
  tab.click("Ink a sheet")
  shown = preview(tab)

  // The lines are 32 pixels apart, and the second row starts under the first row's longest block.
  second_row = 1280.0 + 32.0 * F64(blocks[..4].map(block => block.size).max() else 0) + 36.0
  for index, block in blocks {
    (left, top) = (420.0 + 470.0 * F64(index % 4), if index < 4 { 1280.0 } else { second_row })
    painted = List.filled_by(block.size + 1, i => ink_of_line(shown, left, top + 32.0 * F64(i)))
    expect painted
      == block.map(line => Text(if line.voice == :warning { "red" } else { "black" })) + ["blank"]
  }
}

// Looks along a level of the key for a letter's ink, which is darker than a parting's pencil.
fn has_letter(shown: Preview, x: F64, y: F64) -> Bool {
  for offset in -9..=9 {
    if shown.color(x + F64(offset), y).g < 80 { return true }
  }

  false
}

test "the key's letters are inked on both halves and both tendrils, with the wash on and off" {
  set_time_limit(120s)
  tab = open_look("Confluence")
  tab.click("Ink a sheet")
  for _ in 0..2 {
    shown = preview(tab)
    for (x, y) in [(171.0, 1370.0), (312.0, 1370.0), (164.0, 1495.0), (319.0, 1495.0)] {
      expect has_letter(shown, x, y) and not has_letter(shown, x, y - 30.0)
    }

    tab.click("Color wash")
  }
}

test "undoing a slider leaves the name that was typed before it" {
  tab = open_salon()
  tab.click("Ink a sheet")
  tab.type("Name of the style", "Mine")
  tab.press("escape")
  tab.type("Gravity", "17")
  tab.click("Undo")
  tab.click("Ink a sheet")
  expect tab.value("Name of the style") == "Mine"
}

fn saved_picture(tab: BrowserTab) -> List<u8> {
  count = tab.downloads().size
  tab.click("Save sheet")
  expect test_tabs.becomes_true(10s, () => tab.downloads().size > count)
  tab.downloads()[count].body
}

// This is the band of pixels under the middle view, at the height of its caption's small letters.
fn middle_caption(shown: Preview) -> List<Bool> {
  List.filled_by(60, i => shown.color(1110.0 + 3.0 * F64(i), 1194.0).g < 150)
}

test "the middle view is her right at first, and her left is saved once that's chosen" {
  set_time_limit(120s)
  tab = open_look("Side Fishtail")
  tab.click("Ink a sheet")
  expect tab.attribute("Her right", "aria-pressed") == "true"
  (right, right_caption) = (saved_picture(tab), middle_caption(preview(tab)))

  // Her cheek changes sides, and the braid's tail is behind the cape from her right.
  expect is_brown_skin(preview(tab).color(1218.0, 470.0))
    and not is_silver(preview(tab).color(1280.0, 810.0))
  tab.click("Her left")
  is_saved_anew = saved_picture(tab) != right
  expect is_saved_anew and middle_caption(preview(tab)) != right_caption
  expect is_brown_skin(preview(tab).color(1142.0, 470.0))
    and is_silver(preview(tab).color(1120.0, 810.0))
  expect tab.attribute(css("#sheet"), "aria-label")
    == "Side Fishtail, from the front, her left and the back"
}

fn is_brown_skin(color: TestColor) -> Bool { color.r > color.b + 50 }

fn is_silver(color: TestColor) -> Bool { color.b > color.r }

test "with long hair, the stand reaches the floor line in all three views" {
  set_time_limit(120s)
  tab = open_look("Loose Hair")
  tab.type("Hair length", each("75", "150"))
  tab.click("Ink a sheet")

  // The floor line is at 1150, and the wood is a lighter brown than her hair.
  for middle in [467.0, 1200.0, 1933.0] {
    base = preview(tab).color(middle, 1145.0)
    expect 160 < base.r < 200 and base.r > base.b + 40
  }
}

test "the back of her neck has no line across it" {
  set_time_limit(120s)
  tab = open_look("Ballerina")
  tab.click("Ink a sheet")
  shown = preview(tab)
  skin = shown.color(1933.0, 890.0)

  // Her chin is at 848.
  for y in 820..880 by 2 { expect shown.color(1933.0, F64(y)) == skin }
}

// How far the hair reaches to one side of a view's middle, at one level of the sheet.
fn hair_reach(shown: Preview, middle: F64, side: F64, y: F64) -> F64 {
  paper = shown.color(70.0, y)
  for offset in reverse 0..34 {
    reach = 10.0 * F64(offset)
    if shown.color(middle + side * reach, y) != paper { return reach }
  }

  0.0
}

// The braids aren't mirrored, so the bumps of their passes are at different places.
test "the two loops of Lantern Loops have one outline, from the front and from the back" {
  set_time_limit(120s)
  tab = open_look("Lantern Loops")
  tab.click("Ink a sheet")
  shown = preview(tab)
  for middle in [467.0, 1933.0] {
    for y in [540.0, 660.0, 740.0] {
      reach = hair_reach(shown, middle, 1.0, y)
      expect reach > 200.0 and reach.is_near(hair_reach(shown, middle, -1.0, y), 20.0)
    }
  }
}
