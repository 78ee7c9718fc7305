import test_tabs { css, open_tab, wait }
import ../helpers/driving {
  is_copper, is_fair_skin, open_look, open_salon, reading, stage_color, stops,
}

with test_tabs

test "the buttons show her face, and then the back of her head" {
  tab = open_salon()
  tab.click("Front")
  expect is_fair_skin(stage_color(tab, 0.47, 0.42))
  tab.click("Back")
  expect is_copper(stage_color(tab, 0.47, 0.42))
}

test "a drag turns the head, and so do the arrow keys" {
  tab = open_salon()
  tab.click("Front")
  wait(300ms)
  tab.point_at(css("#head"), 50.0, 100.0)
  tab.pointer_down()
  tab.point_at(css("#head"), 410.0, 100.0)
  tab.pointer_up()
  expect is_copper(stage_color(tab, 0.47, 0.42))
  for _ in 0..12 { tab.press_in(css("#head"), "left") }
  expect is_fair_skin(stage_color(tab, 0.47, 0.42))
}

test "the head turns by itself until it's handled, even by a touch that's interrupted" {
  tab = open_tab("/")
  tab.set_frame_rate(4)
  expect tab.attribute("Turn", "aria-pressed") == "true"
  tab.finger_down(css("#head"), 50.0, 100.0)
  tab.finger_move(css("#head"), 150.0, 100.0)
  tab.cancel_touch()
  expect tab.attribute("Turn", "aria-pressed") == "false"
}

test "a step's ring is turned into view, and one drag of it is one step to undo" {
  tab = open_salon()
  tab.click("Close up")
  tab.click("Section A")
  tab.click("Add Gather")
  wait(300ms)

  // The spot is at the back of the skull, nearly level with its middle, and so mid-stage.
  box = tab.bounding_box(css("#head"))
  tab.point_at(css("#head"), box.width / 2.0, box.height / 2.0 - 10.0)
  tab.pointer_down()
  for pixels in [30.0, 70.0] {
    tab.point_at(css("#head"), box.width / 2.0 + pixels, box.height / 2.0 + pixels)
  }

  tab.pointer_up()
  expect reading(tab, "Across").ends_with("to her right")
    and reading(tab, "Hairline to nape").ends_with("nape")
  tab.click("Undo")
  expect (reading(tab, "Across"), reading(tab, "Hairline to nape")) == ("middle", "75%, back")
}

test "a message covers no part of the picture, in a window of any size" {
  set_time_limit(120s)
  tab = open_look("Loose Hair")
  tab.click("Add Braid")
  for (width, height) in [(1280, 800), (820, 1100), (360, 740)] {
    tab.resize(width, height)
    (message, head) = (tab.bounding_box(css(".stop")), tab.bounding_box(css("#head")))
    expect not message.overlaps(head) and head.height > 220.0
    expect message.y + message.height <= F64(height)
  }
}

test "a ring stays under the pointer when dragging it brings up a message" {
  tab = open_salon()
  tab.click("Close up")
  tab.click("Section A")
  tab.type("Hair length", "16")
  tab.click("Add Gather")
  wait(300ms)
  expect stops(tab).is_empty()
  box = tab.bounding_box(css("#head"))
  (x, y) = (box.width / 2.0, box.height / 2.0)
  tab.point_at(css("#head"), x, y - 10.0)
  tab.pointer_down()
  tab.point_at(css("#head"), x + 70.0, y + 70.0)
  wait(300ms)
  expect stops(tab).size == 1 and tab.bounding_box(css("#head")).height < box.height
  held = (reading(tab, "Across"), reading(tab, "Hairline to nape"))
  for pixels in [60.0, 70.0] { tab.point_at(css("#head"), x + pixels, y + pixels) }
  expect (reading(tab, "Across"), reading(tab, "Hairline to nape")) == held
}
