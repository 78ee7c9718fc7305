// Helpers that work the page's controls, and read back what it shows.
import test_tabs { BrowserTab, TestColor, css, open_blank_tab, wait }

// With less motion, the head stands still and each change shows in the next frame.
pub fn open_salon() -> BrowserTab {
  tab = open_blank_tab()
  tab.set_reduced_motion(true)
  tab.visit("/")
  tab.set_frame_rate(10)
  wait(300ms)
  tab
}

pub fn open_look(title: Str) -> BrowserTab {
  tab = open_salon()
  tab.click("Lookbook")
  tab.click(title)
  tab.click("Section A")
  tab
}

// The color of the stage at these shares of its width and height, once it has been painted.
pub fn stage_color(tab: BrowserTab, across: F64, down: F64) -> TestColor {
  wait(300ms)
  box = tab.bounding_box(css("#head"))
  tab.color_at(css("#head"), box.width * across, box.height * down)
}

pub fn is_fair_skin(color: TestColor) -> Bool { color.r > 225 and color.b > 150 and color.a == 255 }

pub fn is_copper(color: TestColor) -> Bool { color.r > 2 * color.b and color.a == 255 }

pub fn reading(tab: BrowserTab, slider: Str) -> Text {
  tab.attribute(slider, "aria-valuetext") else ""
}

// Each row of the list of sections, such as "Front 20 locks · loose".
pub fn section_rows(tab: BrowserTab) -> List<Text> { tab.texts(css(".sections .about")) }

pub fn start_stroke(tab: BrowserTab, from: (F64, F64), to: (F64, F64)) {
  tab.point_at(css("#chart"), from.0, from.1)
  tab.pointer_down()
  tab.point_at(css("#chart"), to.0, to.1)
}

pub fn stroke(tab: BrowserTab, from: (F64, F64), to: (F64, F64)) {
  start_stroke(tab, from, to)
  tab.pointer_up()
}

pub fn chosen(tab: BrowserTab) -> List<Text> {
  tab.texts(css(".sections li [aria-pressed=true] .letter"))
}

// Each row of the chosen section's chain, such as "2. Tie 8 cm 8 cm further down".
pub fn step_rows(tab: BrowserTab) -> List<Text> { tab.texts(css(".chain .summary")) }

pub fn stops(tab: BrowserTab) -> List<Text> { tab.texts(css(".stop p")) }

pub fn cut(tab: BrowserTab, section: Str, length: Int) {
  tab.click("Section {section}")
  tab.type("Hair length", "{length}")
}

pub fn ends(tab: BrowserTab, section: Str) -> Text {
  tab.click("Section {section}")
  tab.texts(css(".ends .left")).first() else "loose"
}

pub fn grow_buttons(tab: BrowserTab) -> List<Text> { tab.texts(css(".stop button")) }

pub fn add_ticked_braid(tab: BrowserTab) {
  tab.click("Add Braid")
  tab.click("To the ends")
}

// Ticks or unticks "To the ends".
pub fn tick(tab: BrowserTab, section: Str, step: Int) {
  tab.click("Section {section}")
  tab.click("Edit step {step}")
  tab.click("To the ends")
}

// Such as "11 passes to the ends", for a section's second step.
pub fn passes(tab: BrowserTab, section: Str) -> Text {
  tab.click("Section {section}")
  tab.texts(css(".summary small"))[1].cut(':').0
}
