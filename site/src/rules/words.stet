// How a style is put into words, on the page and on the sheet.
import ./colors { Tag }
import ./style { Percent, Section }

table curl_name(curl: Percent) -> Str {
  0..=9   => "straight"
  10..=44 => "waves"
  45..=74 => "curls"
  else    => "ringlets"
}

table world(gravity: Percent) -> Str {
  100     => "Earth"
  88..=93 => "Venus"
  35..=41 => "Mars"
  14..=19 => "the Moon"
  5..=8   => "Pluto"
  0       => "weightless"
  else    => ""
}

pub fn curl(percent: Percent) -> Text { "{percent}%, {curl_name(percent)}" }

pub fn gravity(percent: Percent) -> Text {
  if world(percent).is_empty() { "{percent}%" } else { "{percent}%, {world(percent)}" }
}

pub fn letter(section: Size) -> Str { Tag.all[section].letter }

// Such as "gather, braid, coil".
pub fn outline(section: Section) -> Text {
  if section.steps.is_empty() { return "loose" }
  section.steps.map(step => step.kind().label.lower_ascii().replace("french", "French")).join(", ")
}

// Lengths in millimeters, to the nearest centimeter, such as "12 cm" or "4–31 cm".
pub fn centimeters(least: Int, most: Int) -> Text {
  (low, high) = ((least + 5) / 10, (most + 5) / 10)
  if low == high { "{low} cm" } else { "{low}–{high} cm" }
}
