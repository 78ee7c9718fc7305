import test_tabs { BrowserTab, TestColor, css, open_blank_tab, wait }
import ./rules/style { Section }

// With less motion, the head stands still and each change shows in the next frame.
pub fn open_salon() -> BrowserTab {
  tab = open_blank_tab()
  tab.set_reduced_motion(true)
  tab.visit("/")
  tab.set_frame_rate(10)
  wait(300ms)
  tab
}

pub fn open_look(title: Str) -> BrowserTab {
  tab = open_salon()
  tab.click("Lookbook")
  tab.click(title)
  tab.click("Section A")
  tab
}

// The color of the stage at these shares of its width and height, once it has been painted.
pub fn stage_color(tab: BrowserTab, across: F64, down: F64) -> TestColor {
  wait(300ms)
  box = tab.bounding_box(css("#head"))
  tab.color_at(css("#head"), box.width * across, box.height * down)
}

pub fn is_fair_skin(color: TestColor) -> Bool { color.r > 225 and color.b > 150 and color.a == 255 }

pub fn is_copper(color: TestColor) -> Bool { color.r > 2 * color.b and color.a == 255 }

pub fn reading(tab: BrowserTab, slider: Str) -> Text {
  tab.attribute(slider, "aria-valuetext") else ""
}

// Each row of the list of sections, such as "Front 20 locks · loose".
pub fn section_rows(tab: BrowserTab) -> List<Text> { tab.texts(css(".sections .about")) }

// Each row of the chosen section's chain, such as "2. Tie 8 cm 8 cm further down".
pub fn step_rows(tab: BrowserTab) -> List<Text> { tab.texts(css(".chain .summary")) }

pub fn stops(tab: BrowserTab) -> List<Text> { tab.texts(css(".stop p")) }

// A generated Join names sections that aren't there, which Hair refuses. This unticks them.
pub fn alone(section: Section) -> Section {
  Section { ..section, steps: section.steps.map(step => step.naming([])) }
}
