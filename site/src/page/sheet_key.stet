// Where the letters go on the sheet's key, which is a small chart of the scalp.
import ../picture/camera { Dot }
import ../rules/style { Hair }
import ./chart_layout

// `at` is the letter's middle, and `size` is its font's. Both are in the chart's units.
pub data Letter { section: Size, at: Dot, size: F64 }

const full_size = 22.0

pub fn letters(hair: Hair) -> List<Letter> {
  var found = List<Letter>()
  for section in 0..hair.sections.size {
    at = chart_layout.label_position(hair.locks_of(section)) else continue
    found.push(Letter { section, at, size: full_size })
  }

  found
}
