import test_tabs { BrowserTab, css }
import ../helpers { chosen, open_look, section_rows, stroke }

with test_tabs

fn six_rivers(width: Int, height: Int) -> BrowserTab {
  tab = open_look("Six Rivers")
  tab.resize(width, height)
  tab
}

fn lock_counts(tab: BrowserTab) -> List<Int> {
  section_rows(tab).filter_map(row => row.words().list().filter_map(word => word.to_int()).first())
}

test "on a laptop, a click, the brush and a parting all act on the section that's pointed at" {
  set_time_limit(120s)
  tab = six_rivers(1366, 650)
  letter = css("#chart .letter", text: "A")
  tab.click("Section C")
  tab.click(letter)
  expect chosen(tab) == ["A"]

  for control in ["Section C", "Brush"] { tab.click(control) }
  tab.click(letter)
  expect lock_counts(tab) == [34, 36, 26, 24, 36, 36]

  for control in ["Undo", "Part"] { tab.click(control) }
  stroke(tab, (22.0, 126.0), (62.0, 126.0))
  expect lock_counts(tab) == [18, 36, 24, 24, 36, 36, 18]
}

test "with eight sections, each lock can be clicked, and each control can be reached" {
  set_time_limit(240s)
  (width, height) = each((1280, 600), (1366, 650), (1280, 800), (390, 844))
  tab = six_rivers(width, height)
  for section in ["A", "F"] {
    for control in ["Section {section}", "New", "Part front from back"] { tab.click(control) }
  }

  box = tab.bounding_box(css("#chart"))
  expect box.width >= 200.0 and box.height >= 200.0

  // Each lock is five columns on from the last, so a click that did nothing would be noticed.
  for i in 0..lock_count {
    lock = i * 5 % lock_count
    at = chart_layout.roots[lock]
    stroke(tab, (at.x, at.y), (at.x, at.y))
    letters = if lock / columns < 6 { "GGGBBBCCDDEEEHHH" } else { "AAABBBCCDDEEEFFF" }
    expect (lock, chosen(tab)) == (lock, [Text(letters[lock % columns..][..1])])
  }

  for control in ["Section H", "Mirror"] { tab.click(control) }
  expect chosen(tab) == ["G"]
  tab.click("Remove")
  expect section_rows(tab).size == 7
}
