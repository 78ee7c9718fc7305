import test_tabs { BrowserTab, css }
import ../helpers/driving { ends, open_look, open_salon, reading, section_rows, step_rows, stops }

with test_tabs

// The back of the head, in 50 cm of hair. Its locks are from 1 to 13 cm from its middle, and the
// band's stem adds 2 cm.
fn ponytail() -> BrowserTab {
  tab = open_salon()
  tab.click("Section A")
  tab.type("Hair length", "50")
  tab.click("Add Gather")
  tab
}

fn names(tab: BrowserTab) -> List<Text> { tab.texts(css(".chain .summary b")) }

test "each step lists the hair that it uses, and the rest is left at the end" {
  tab = ponytail()
  tab.click("Add Tie")
  tab.type("Drop", "20")
  expect step_rows(tab) == ["1. Gather 3–15 cm at the back", "2. Tie 20 cm 20 cm further down"]
  expect tab.is_visible("15–27 cm left free")
  tab.click("Tuck in the ends")
  expect tab.is_visible("15–27 cm tucked in")
  expect section_rows(tab)[0] == "Back 96 locks · gather, tie" and stops(tab).is_empty()
}

test "hair that's too short stops the chain, names the step, and can be grown" {
  tab = ponytail()
  for drop in ["20", "30", "2"] {
    tab.click("Add Tie")
    tab.type("Drop", drop)
  }

  expect stops(tab) == ["Section A could not finish step 3, Tie. The hair is too short for it."]
  expect tab.texts(css(".outcome")) == ["3–15 cm", "20 cm", "ran out", "not reached"]
  expect tab.is_visible("15–27 cm left free")
  tab.click(css(".stop button"))
  expect reading(tab, "Hair length") == "66 cm"
  expect stops(tab) == ["Section A could not finish step 4, Tie. The hair is too short for it."]
  tab.click("Grow to 68 cm in section A")
  expect stops(tab).is_empty()
}

test "a braid and a coil say how far they got" {
  tab = open_salon()

  // The gather leaves the farthest lock 26 cm, and a pass of this braid takes about 1.9 cm.
  tab.type("Hair length", "40")
  expect stops(tab)
    == ["Section B could not finish step 2, Braid. The first locks ran out after 13 of 17 passes."]
  tab.click("Remove step 2")
  tab.click("Edit step 2")
  tab.type("Turns", "16")

  // This coil's turns are 3.5 cm from its middle, so 22 cm round.
  expect stops(tab)
    == ["Section B could not finish step 2, Coil. The first locks ran out after 1 of 4 turns."]
}

test "a step that no hair could finish has no offer to grow" {
  tab = ponytail()
  tab.click("Add Braid")
  tab.type("Passes", "80")
  expect tab.has_text(css(".stop"), "hair only grows to 150")
    and tab.count(css(".stop button")) == 0
}

test "a flipped crossing changes the stated sequence, and the diagram" {
  tab = open_salon()
  top_thread = css(".weave .thread:last-child")
  tab.click("left crossing 1: over")
  expect step_rows(tab)[1].ends_with("17 passes: left under, right over")
  expect tab.value("Pattern") == "own"

  // In the last pass from the left, the strand from the middle slot now goes over the outer one.
  expect tab.attribute(top_thread, "d") == "M15 40C15 50 0 50 0 60"
  tab.click("right crossing 1: over")
  expect tab.value("Pattern") == "dutch"
  tab.type("Pattern", "Four-strand")
  expect tab.attribute(css(".weave svg"), "aria-label") == "4 strands: left over, right under over"
}

test "the open step stays open as steps are moved and removed" {
  tab = open_salon()
  tab.drag(css(".steps li:nth-child(3) button:not(.plain, .ghost)"), css(".steps li:nth-child(1)"))
  expect names(tab) == ["1. Coil", "2. Gather", "3. Braid"]
  expect tab.texts(css(".editor b")) == ["3. Braid."]
  tab.click("Remove step 1")
  expect tab.texts(css(".editor b")) == ["2. Braid."]
  tab.click("Remove step 2")
  expect names(tab) == ["1. Gather"] and tab.count(css(".editor")) == 0
}

test "a chain is full at eight steps, and Undo closes a step that it takes away" {
  tab = open_salon()
  for _ in 0..5 { tab.click("Add Tie") }
  expect tab.is_disabled("Add Pin") and names(tab).size == 8
  tab.click("Undo")
  expect tab.is_enabled("Add Pin") and tab.count(css(".editor")) == 0
}

test "locks that change section keep their length" {
  tab = open_salon()
  tab.click("Section D")
  tab.click("Remove")
  expect reading(tab, "Hair length") == "7–62 cm"
  expect stops(tab) == ["Section C could not finish step 1, Gather. The hair is too short for it."]
  expect tab.texts(css(".stop button")) == ["Grow to 62 cm"]
}

test "a new coil tucks in its ends, and they can be let out again" {
  tab = ponytail()
  tab.click("Add Coil")
  expect tab.is_checked("Tuck in the ends") and tab.has_text(css(".ends"), "tucked in")
  tab.click("Tuck in the ends")
  expect tab.has_text(css(".ends"), "left free")
}

// The braid is longer than the way to the nape, which leaves the French braid no room.
fn crowded_french_braid() -> BrowserTab {
  tab = open_look("Loose Hair")
  tab.type("Hair length", "100")
  tab.click("Add Braid")
  tab.click("Add French braid")
  tab.type("Pattern", "Five-strand")
  tab
}

fn no_room(step: Int) -> Text {
  "Section A has no room to weave step {step}, French braid. "
    + "Move its ring further along, or shorten the steps before it."
}

test "a French braid that has no room states no sequence, and warns without stopping" {
  set_time_limit(120s)
  tab = crowded_french_braid()
  expect step_rows(tab)[1] == "2. French braid none extra to the nape: not woven"
  expect tab.is_visible("37–57 cm left free")
  expect stops(tab) == [no_room(2)] and tab.count(css(".stop button")) == 0
  tab.click("Add Tie")
  expect step_rows(tab)[2] == "3. Tie 8 cm 8 cm further down"
  expect tab.is_visible("29–49 cm left free") and stops(tab) == [no_room(2)]
}

test "the warning comes and goes as the ring is moved" {
  set_time_limit(120s)
  tab = open_look("Loose Hair")
  tab.click("Add Gather")
  tab.click("Add French braid")
  settings = css(".steps li:nth-child(2) small")
  expect tab.texts(settings) == ["6 passes to the nape: left over, right over"]
  tab.type("Hairline to nape", "54")
  expect tab.texts(settings) == ["1 pass to the crown: left over, right over"]
  expect stops(tab).is_empty()
  tab.type("Hairline to nape", "53")
  expect tab.texts(settings) == ["to the crown: not woven"] and stops(tab) == [no_room(2)]
  tab.type("Hairline to nape", "95")
  expect stops(tab).is_empty()
}

test "only the section that has no room is warned, once for each such step" {
  set_time_limit(120s)
  tab = open_look("Boxer Braids")
  tab.click("Add French braid")
  expect step_rows(tab)[0].ends_with(" 13 passes to the left nape: left under, right under")
  expect step_rows(tab)[2] == "3. French braid none extra to the left nape: not woven"
  expect stops(tab) == [no_room(3)]
  tab.click("Add French braid")
  tab.click("Add Tie")
  tab.type("Drop", "30")
  tab.click("Section B")
  expect stops(tab) == [
    "Section A could not finish step 5, Tie. The hair is too short for it.",
    no_room(3),
    no_room(4),
  ]
  expect tab.count(css(".stop button")) == 1
}

test "a French braid gives its passes, even if the hair runs out in it" {
  set_time_limit(120s)
  tab = open_look("Loose Hair")
  tab.click("Add French braid")
  expect step_rows(tab) == ["1. French braid 5–52 cm 12 passes to the nape: left over, right over"]
  expect stops(tab).is_empty()
  tab.type("Hair length", "32")
  expect step_rows(tab) == ["1. French braid ran out 12 passes to the nape: left over, right over"]
  expect stops(tab) == [
    "Section A could not finish step 1, French braid. The first locks ran out after 6 of 12 passes.",
  ]
}

test "a French braid that isn't reached is listed as it would have been" {
  set_time_limit(120s)
  tab = crowded_french_braid()
  tab.type("Hair length", "60")
  expect step_rows(tab)[1] == "2. French braid not reached to the nape: not woven"
  expect stops(tab)
    == ["Section A could not finish step 1, Braid. The first locks ran out after 11 of 12 passes."]
  tab.click("Remove step 1")
  tab.click("Remove step 1")
  tab.click("Add Gather")
  tab.click("Add French braid")
  tab.type("Hair length", "5")
  expect step_rows(tab)[1]
    == "2. French braid not reached 6 passes to the nape: left over, right over"
}

test "removing the only Coil lets the ends out, and one Undo brings back both" {
  set_time_limit(120s)
  tab = open_look("Loose Hair")
  for control in ["Add Coil", "Remove step 1", "Add Gather"] { tab.click(control) }
  expect ends(tab, "A") == "38–57 cm left free"
  for control in ["Lookbook", "Ballerina", "Section A", "Remove step 2"] { tab.click(control) }
  expect ends(tab, "A") == "54–72 cm left free" and not tab.is_checked("Tuck in the ends")
  tab.click("Undo")
  expect names(tab) == ["1. Gather", "2. Coil"] and tab.is_checked("Tuck in the ends")
}

test "removing one of two Coils, or a Pin, leaves the ends tucked in" {
  set_time_limit(120s)
  tab = open_look("Ballerina")
  for control in ["Add Coil", "Remove step 3"] { tab.click(control) }
  expect names(tab).size == 2 and tab.is_checked("Tuck in the ends")
  for control in ["Lookbook", "Harvest Crown", "Section A", "Remove step 5"] { tab.click(control) }
  expect names(tab).size == 4 and tab.is_checked("Tuck in the ends")
}

test "a first step that gathers by itself lists the gather's hair as its own" {
  set_time_limit(120s)
  tab = open_look("Loose Hair")
  tab.click("Add Tie")
  expect tab.texts(css(".outcome")) == ["11–30 cm"] and ends(tab, "A") == "30–49 cm left free"
  for control in ["Remove step 1", "Add Gather", "Add Tie"] { tab.click(control) }
  expect tab.texts(css(".outcome")) == ["3–22 cm", "8 cm"]
    and ends(tab, "A") == "30–49 cm left free"
}
