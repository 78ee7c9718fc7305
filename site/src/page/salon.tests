import test_tabs { BrowserTab, css }
import ../helpers/driving { open_salon }

with test_tabs

// Each way to make many changes in one go, and each way that it can end.
type Gesture =
  | name_and_escape
  | name_and_click_away
  | name_and_close
  | slide
  | brush
  | brush_and_escape

fn make(tab: BrowserTab, gesture: Gesture) {
  match gesture {
    :name_and_escape | :name_and_click_away | :name_and_close => {
      tab.click("Ink a sheet")
      for name in ["First try", gesture.name] { tab.type("Name of the style", name) }
    }
    :slide => drag(tab, "Hair length", [(200.0, 8.0), (240.0, 8.0), (280.0, 8.0)])
    :brush => drag(tab, css("#chart"), [(100.0, 30.0), (100.0, 60.0), (100.0, 100.0)])
    :brush_and_escape => drag(tab, css("#chart"), [(160.0, 30.0), (160.0, 60.0), (160.0, 100.0)])
  }

  match gesture {
    :name_and_escape => tab.press("escape")
    :name_and_close => tab.click("Close")
    :name_and_click_away => {
      drag(tab, css("dialog[open]"), [(-20.0, 20.0)])
      tab.pointer_up()
    }
    :slide | :brush => tab.pointer_up()
    :brush_and_escape => {
      tab.press("escape")
      tab.pointer_up()
    }
  }
}

fn drag(tab: BrowserTab, target: Str, points: [(F64, F64)]) {
  for i, (x, y) in points {
    tab.point_at(target, x, y)
    if i == 0 { tab.pointer_down() }
  }
}

test "however a gesture ends, it's one step to undo, and the next change is another" {
  set_time_limit(120s)
  tab = open_salon()
  tab.click("Brush")
  tab.click("Rose")
  var saves = [tab.stored(:local, "style")].map(save => save)
  for gesture in Gesture.all {
    make(tab, gesture)
    saves.push(tab.stored(:local, "style"))
    tab.press_in("Gravity", "left")
    saves.push(tab.stored(:local, "style"))
  }

  expect Set.of(saves).size == saves.size
  for step in reverse 1..saves.size {
    tab.click("Undo")
    is_one_step_back = tab.stored(:local, "style") == saves[step - 1]
    expect is_one_step_back
  }
}
