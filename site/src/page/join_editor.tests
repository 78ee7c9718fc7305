import test_tabs { BrowserTab, css }
import ../helpers/driving {
  cut, ends, grow_buttons, open_look, reading, section_rows, step_rows, stops,
}

with test_tabs

// A new Join's ring is at the nape.
fn add_join(tab: BrowserTab, section: Str, named: [Str]) {
  tab.click("Section {section}")
  tab.click("Add Join")
  for other in named { tab.click("Join with {other}") }
}

// Both halves of 80 cm hair, in one braid from the nape.
fn one_braid() -> BrowserTab {
  tab = open_look("Loose Hair")
  tab.type("Hair length", "80")
  tab.click("New")
  tab.click("Part left from right")
  add_join(tab, "A", ["B"])
  tab.click("Add Braid")
  tab.type("Passes", "10")
  tab
}

test "two halves make one braid, which outlasts a reload and a turn in the lookbook" {
  set_time_limit(240s)
  tab = one_braid()
  for turn in 0..3 {
    if turn == 1 { tab.reload() }
    if turn == 2 {
      for card in ["[aria-label=Looks] li:first-child", ".kept li"] {
        tab.click("Lookbook")
        tab.click(css("{card} .look"))
      }
    }

    expect section_rows(tab)
      == ["Right side 96 locks · join, braid", "Left side 96 locks · joined to A"]
    expect ends(tab, "B") == "joined to A at step 1" and reading(tab, "Hair length") == "80 cm"
    expect not tab.is_visible("Tuck in the ends")
    expect ends(tab, "A") == "14–44 cm left free" and reading(tab, "Hair length") == "80 cm"
    expect tab.is_visible("Tuck in the ends") and stops(tab).is_empty()
    expect step_rows(tab)
      == ["1. Join 3–31 cm with B at the nape", "2. Braid 34 cm 10 passes: left over, right over"]
  }
}

test "only the section that's too short for a shared step is named, and grown" {
  set_time_limit(120s)
  tab = one_braid()
  cut(tab, "B", 50)
  expect stops(tab) == [
    "Section A could not finish step 2, Braid. The first locks ran out after 5 of 10 passes. Section B is too short for it.",
  ]

  expect grow_buttons(tab) == ["Grow to 66 cm in section B"]
    and reading(tab, "Hair length") == "50 cm"
  tab.click("Grow to 66 cm in section B")
  expect stops(tab).is_empty()
  cut(tab, "B", 65)
  expect stops(tab).size == 1
  cut(tab, "B", 10)
  expect stops(tab) == ["Section A could not finish step 1, Join. Section B is too short for it."]
  expect grow_buttons(tab) == ["Grow to 32 cm in section B"]
  expect ends(tab, "B") == "loose" and ends(tab, "A") == "80 cm left free"
  expect reading(tab, "Hair length") == "80 cm"
  cut(tab, "A", 20)
  expect grow_buttons(tab) == ["Grow to 32 cm in section A", "Grow to 32 cm in section B"]
}

test "a shared step that no hair could finish says what each section needs" {
  set_time_limit(120s)
  tab = one_braid()
  tab.type("Passes", "80")
  expect grow_buttons(tab).is_empty()
  expect tab.texts(css(".stop small")).map(text => Text(text.cut_text(" needs ").0))
    == ["Section A", "Section B"]
}

test "a section that stopped earlier stops its Join, and neither message covers her" {
  set_time_limit(120s)
  tab = one_braid()
  tab.click("Section B")
  tab.click("Add Braid")
  tab.type("Passes", "40")
  expect stops(tab) == [
    "Section A could not finish step 1, Join. Section B stopped earlier.",
    "Section B could not finish step 1, Braid. The first locks ran out after 24 of 40 passes.",
  ]

  expect grow_buttons(tab) == ["Grow to 121 cm"] and tab.is_visible("Grow to 121 cm in section B")
  expect ends(tab, "B").ends_with("left free") and ends(tab, "A") == "80 cm left free"
  expect tab.texts(css(".outcome")) == ["ran out", "not reached"]
  tab.resize(1280, 800)
  (head, stage) = (tab.bounding_box(css("#head")), tab.bounding_box(css(".stage")))
  for message in tab.bounding_boxes(css(".stop")) {
    expect not message.overlaps(head) and message.y + message.height < stage.y + stage.height + 1.0
  }
}

// In Six Rivers, C joins E and A joins C.
fn three_rivers() -> BrowserTab {
  tab = open_look("Six Rivers")
  for section in ["A", "C", "E"] { cut(tab, section, 150) }
  add_join(tab, "C", ["E"])
  add_join(tab, "A", ["C"])
  tab
}

fn refused(tab: BrowserTab) -> List<Text> { tab.texts(css(".editor label:has(:disabled) .about")) }

test "a section that can't be ticked says why, until the Join that has it lets it go" {
  set_time_limit(120s)
  tab = three_rivers()
  add_join(tab, "E", [])
  expect tab.is_disabled("Join with A") and tab.is_disabled("Join with C")
  expect refused(tab)
    == ["This would close a circle, since E is joined to A.", "Already named by A at step 3."]
  add_join(tab, "D", ["A"])
  expect tab.is_checked("Join with A") and section_rows(tab)[0].ends_with("joined to D")
  expect refused(tab) == ["Already named by A at step 3.", "Already named by C at step 3."]
  tab.click("Undo")
  expect not tab.is_checked("Join with A")
  for _ in 0..2 { tab.click("Join with A") }
  tab.click("Section A")
  tab.click("Remove step 3")
  tab.click("Section D")
  tab.click("Edit step 3")
  expect refused(tab) == ["Already named by C at step 3."] and not tab.is_checked("Join with A")
}

fn last_step(tab: BrowserTab, section: Str) -> Text {
  tab.click("Section {section}")
  tab.texts(css(".summary small")).last() else ""
}

test "names keep meaning the same hair through Mirror, Remove and Undo" {
  set_time_limit(120s)
  tab = three_rivers()
  tab.click("Mirror")
  expect last_step(tab, "F") == "at the nape" and last_step(tab, "A") == "with C at the nape"
  mirrored = tab.stored(:local, "style")
  tab.click("Section B")
  tab.click("Remove")
  expect last_step(tab, "A") == "with B at the nape" and last_step(tab, "B") == "with D at the nape"
  tab.click("Remove")
  expect last_step(tab, "A") == "at the nape" and ends(tab, "C").ends_with("left free")
  for _ in 0..2 { tab.click("Undo") }
  is_as_it_was = tab.stored(:local, "style") == mirrored
  expect is_as_it_was and last_step(tab, "C") == "with E at the nape"
}

test "a Join keeps its names when its ring is moved, and when it's moved in the chain" {
  set_time_limit(120s)
  tab = one_braid()
  tab.click("Edit step 1")
  tab.type("Hairline to nape", "45")
  tab.drag(css(".steps li:nth-child(2) button:not(.plain, .ghost)"), css(".steps li:nth-child(1)"))
  expect last_step(tab, "A") == "with B at the crown" and ends(tab, "B") == "joined to A at step 2"
}

test "a Join says when there's no other section" {
  set_time_limit(120s)
  tab = open_look("Loose Hair")
  tab.click("Add Join")
  expect tab.is_visible("There's no other section to join yet. Part the scalp to make one.")
}

test "a Join lists an empty section that it names, which stays loose" {
  set_time_limit(120s)
  tab = open_look("Loose Hair")
  for control in ["New", "Brush in a new section"] { tab.click(control) }
  add_join(tab, "A", ["B"])
  expect step_rows(tab) == ["1. Join 3–31 cm with B at the nape"]
  expect ends(tab, "A") == "29–57 cm left free"
  expect section_rows(tab)[1] == "No hair 0 locks · loose"
}
