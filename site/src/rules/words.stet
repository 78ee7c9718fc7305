// How a style is put into words, on the page and on the sheet.
import ./style { Percent }

table curl_name(curl: Percent) -> Str {
  0..=9   => "straight"
  10..=44 => "waves"
  45..=74 => "curls"
  else    => "ringlets"
}

table world(gravity: Percent) -> Str {
  100     => "Earth"
  88..=93 => "Venus"
  35..=41 => "Mars"
  14..=19 => "the Moon"
  5..=8   => "Pluto"
  0       => "weightless"
  else    => ""
}

pub fn curl(percent: Percent) -> Text { "{percent}%, {curl_name(percent)}" }

pub fn gravity(percent: Percent) -> Text {
  if world(percent).is_empty() { "{percent}%" } else { "{percent}%, {world(percent)}" }
}
