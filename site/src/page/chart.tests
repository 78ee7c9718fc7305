import json
import test_tabs { BrowserTab, css }
import ../helpers/driving { chosen, open_look, open_salon, section_rows, stroke }
import ../rules/scalp { lock_count }
import ../rules/style { Hair, Section, Style }
import ./words

with test_tabs

fn six_rivers(width: Int, height: Int) -> BrowserTab {
  tab = open_look("Six Rivers")
  tab.resize(width, height)
  tab
}

fn cell(lock: Int) -> Text { css("#chart polygon:nth-of-type({lock + 1})") }

fn lock_counts(tab: BrowserTab) -> List<Int> {
  section_rows(tab).filter_map(row => row.words().list().filter_map(word => word.to_int()).first())
}

test "on a laptop, a click, the brush and a parting all act on the section that's pointed at" {
  set_time_limit(120s)
  tab = six_rivers(1366, 650)
  letter = css("#chart .letter", text: "A")
  tab.click("Section C")
  tab.click(letter)
  expect chosen(tab) == ["A"]

  for control in ["Section C", "Brush"] { tab.click(control) }
  tab.click(letter)
  expect lock_counts(tab) == [34, 36, 26, 24, 36, 36]

  for control in ["Undo", "Part"] { tab.click(control) }
  stroke(tab, (22.0, 126.0), (62.0, 126.0))
  expect lock_counts(tab) == [18, 36, 24, 24, 36, 36, 18]
}

test "with eight sections, each lock can be clicked, and each control can be reached" {
  set_time_limit(240s)
  (width, height) = each((1280, 600), (1366, 650), (1280, 800), (390, 844))
  tab = six_rivers(width, height)
  for section in ["A", "F"] {
    for control in ["Section {section}", "New", "Part front from back"] { tab.click(control) }
  }

  box = tab.bounding_box(css("#chart"))
  expect box.width >= 200.0 and box.height >= 200.0

  // Each lock is five columns on from the last, so a click that did nothing would be noticed.
  for i in 0..lock_count {
    lock = i * 5 % lock_count
    tab.click(cell(lock))
    letters = if lock / columns < 6 { "GGGBBBCCDDEEEHHH" } else { "AAABBBCCDDEEEFFF" }
    expect (lock, chosen(tab)) == (lock, [Text(letters[lock % columns..][..1])])
  }

  for control in ["Section H", "Mirror"] { tab.click(control) }
  expect chosen(tab) == ["G"]
  tab.click("Remove")
  expect section_rows(tab).size == 7
}

// The sections take turns along each row, and no lock is in the same one as any of its neighbors.
fn checkered(count: Size) -> Hair {
  var hair = Hair(20)
  for section in 1..count {
    locks = hair.locks_of(0).filter(lock => (lock + lock / columns * 2) % count == section)
    expect hair.add_section(locks, Section {})
  }

  hair
}

// The browser says where each lock is drawn, so this takes nothing from the chart's own sums.
test "in any window, the chart has room, and a click or a tap chooses the lock that's drawn there" {
  set_time_limit(240s)
  hair = checkered(each(4, 8))
  tab = open_salon()
  tab.store(:local, "style", json.encode(Style { hair }))
  for width in [240, 320, 699, 700, 1099, 1100, 1920] {
    for height in [400, 650, 1080] {
      tab.resize(width, height)
      box = tab.bounding_box(css("#chart"))
      expect (width, height, min(box.width, box.height) >= 200.0) == (width, height, true)
      for lock in [0, 15, 177, 190] {
        if lock % 2 == 0 { tab.click(cell(lock)) } else { tab.tap(cell(lock)) }
        expect (width, height, chosen(tab))
          == (width, height, [Text(words.letter(hair.locks[lock].section))])
      }
    }
  }
}
