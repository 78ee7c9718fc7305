import test_tabs { css }
import ./helpers/driving { open_salon }

with test_tabs

test "the page fits a phone, a tablet and a laptop" {
  tab = open_salon()
  for (width, height) in [(360, 740), (820, 1100), (1100, 700)] {
    tab.resize(width, height)
    expect not tab.overflows_horizontally(css("html"))
      and not tab.overflows_horizontally(css(".panel"))
    expect tab.bounding_box(css("#head")).height > 300.0
  }
}

test "nothing that's pressed at random breaks the page" {
  set_time_limit(180s)
  tab = open_salon()
  tab.set_frame_rate(4)
  tab.run_random_steps(80)
}
