// Helpers that build a style by hand.
import ../rules/looks
import ../rules/partings
import ../rules/scalp { Spot }
import ../rules/steps { Step }
import ../rules/style { Centimeters, Hair, Section }

// A generated Join names sections that aren't there, which Hair refuses. This unticks them.
pub fn alone(section: Section) -> Section {
  Section { ..section, steps: section.steps.map(step => step.naming([])) }
}

pub fn look(title: Str) -> Hair {
  (looks.all().first_where(style => style.title == title) else panic("there's no such look")).hair
}

// Loose hair of 80 cm, where A is her right and B her left.
pub fn halves() -> Hair {
  var hair = Hair(80)
  _ = partings.halve(edit hair, 0, :sides) catch _ { panic("a whole head can be halved") }
  hair
}

pub type Columns = Int where 1 <= it <= scalp.columns

// Section B has the first few locks of each row, so that bundles of many sizes can be tried. The
// other locks are too short to cover it.
pub fn strip(columns: Columns, length: Centimeters, section: Section) -> Hair {
  var hair = Hair(style.shortest)
  locks = hair.locks_of(0).filter(lock => lock % scalp.columns < columns)
  expect hair.add_section(locks, alone(section))
  hair.set_length(1, length)
  hair
}

pub fn spot(across: scalp.Across, back: scalp.Back) -> Spot { Spot { across, back } }

pub fn join_at_nape(named: List<Size>) -> Step { :join(Spot { across: 0, back: 90 }, named) }

pub fn add_steps(edit hair: Hair, index: Size, more: [Step]) {
  section = copy hair.sections[index]
  hair.set_section(index, Section { ..section, steps: section.steps + more })
}
