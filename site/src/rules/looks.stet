// Styles to start from.
import ./scalp { Spot, columns, lock_count }
import ./steps { Step }
import ./style { Centimeters, Hair, Section, Style }
import ./weave { Pattern }

const classic = Pattern.classic.weave()
const dutch = Pattern.dutch.weave()

fn spot(across: scalp.Across, back: scalp.Back) -> Spot { Spot { across, back } }

// The locks in these columns and rows, where each pair includes its first and not its last.
fn block(across: (Int, Int), back: (Int, Int)) -> List<Int> {
  List.filled_by(lock_count, lock => Int(lock)).filter(lock => {
    across.0 <= lock % columns < across.1 and back.0 <= lock / columns < back.1
  })
}

fn whole_head(length: Centimeters, section: Section) -> Hair {
  var hair = Hair(length)
  hair.set_section(0, section)
  hair
}

// Gives her left half this section, and her right half its mirror image.
fn both_sides(length: Centimeters, left: Section) -> Hair {
  var hair = whole_head(length, left)
  _ = hair.add_section(block((0, 8), (0, 12)), left.mirrored())
  hair
}

fn add_loose(edit hair: Hair, locks: [Int], length: Centimeters) {
  if hair.add_section(locks, Section {}) { hair.set_length(hair.sections.size - 1, length) }
}

fn add_fringe(edit hair: Hair) { add_loose(edit hair, block((3, 13), (0, 2)), 7) }

fn add_tendrils(edit hair: Hair, length: Centimeters) {
  add_loose(edit hair, block((1, 4), (0, 1)) + block((12, 15), (0, 1)), length)
}

pub fn first() -> Style {
  var hair = whole_head(62, Section {})
  bun = Section { steps: [:gather(spot(25, 41)), :braid(classic, 17), :coil(8)], is_tucked: true }
  _ = hair.add_section(block((8, 16), (0, 6)), bun)
  _ = hair.add_section(block((0, 8), (0, 6)), bun.mirrored())
  hair.set_length(0, 34)
  add_fringe(edit hair)
  Style { title: "Two Moons", hair, curl: 35 }
}

fn boxer() -> Style {
  hair = both_sides(85, Section { steps: [:french_braid(dutch, spot(30, 94)), :braid(dutch, 12)] })
  Style { title: "Boxer Braids", hair, dye: :chestnut, complexion: :tan, curl: 15 }
}

fn ballerina() -> Style {
  var hair = whole_head(75, Section { steps: [:gather(spot(0, 42)), :coil(8)], is_tucked: true })
  add_tendrils(edit hair, 24)
  Style { title: "Ballerina", hair, dye: :raven, complexion: :warm, curl: 55 }
}

fn harvest_crown() -> Style {
  steps: List<Step> = [
    :gather(spot(36, 85)),
    :braid(classic, 11),
    :pin(spot(42, 40), 0),
    :pin(spot(24, 21), 0),
    :pin(spot(0, 18), 0),
  ]

  var hair = both_sides(80, Section { steps, is_tucked: true })
  add_tendrils(edit hair, 22)
  Style { title: "Harvest Crown", hair, dye: :honey, curl: 45 }
}

fn fishtail() -> Style {
  steps: List<Step> = [:gather(spot(46, 92)), :braid(Pattern.fishtail.weave(), 17)]
  var hair = whole_head(88, Section { steps })
  add_loose(edit hair, block((0, 10), (0, 1)), 26)
  Style { title: "Side Fishtail", hair, dye: :silver, complexion: :brown, curl: 25 }
}

fn bubbles() -> Style {
  var hair = both_sides(58, Section { steps: [:gather(spot(30, 50)), :tie(10), :tie(9), :tie(8)] })
  add_fringe(edit hair)
  Style { title: "Bubblegum", hair, dye: :rose, complexion: :warm, curl: 30, gravity: 70 }
}

fn loops() -> Style {
  steps: List<Step> = [:gather(spot(38, 62)), :braid(classic, 17), :pin(spot(38, 50), 28)]
  var hair = both_sides(75, Section { steps, is_tucked: true })
  add_fringe(edit hair)
  Style { title: "Lantern Loops", hair, dye: :violet, complexion: :tan }
}

fn cornrows() -> Style {
  var hair = whole_head(70, cornrow(-44))
  for row in 1..6 {
    (from, to) = ([0, 3, 6, 8, 10, 13][row], [3, 6, 8, 10, 13, 16][row])
    _ = hair.add_section(block((from, to), (0, 12)), cornrow([-44, -23, -8, 8, 23, 44][row]))
  }

  Style { title: "Six Rivers", hair, dye: :raven, complexion: :deep, curl: 85 }
}

fn cornrow(across: scalp.Across) -> Section {
  Section { steps: [:french_braid(dutch, spot(across, 98)), :braid(dutch, 12)] }
}

fn siren() -> Style {
  var hair = whole_head(44, Section {})
  _ = hair.add_section(block((3, 13), (0, 4)), Section {
    steps: [:gather(spot(0, 44)), :braid(Pattern.five.weave(), 14)],
  })

  Style { title: "Siren in Orbit", hair, dye: :lagoon, complexion: :brown, curl: 30, gravity: 4 }
}

// Two French braids end in one bun.
fn confluence() -> Style {
  plait: List<Step> = [:french_braid(dutch, spot(16, 76))]
  var hair = both_sides(90, Section { steps: plait })
  hair.set_section(0, Section {
    steps: plait + [:join(spot(0, 80), [1]), :coil(8)],
    is_tucked: true,
  })

  add_tendrils(edit hair, 20)
  Style { title: "Confluence", hair, dye: :honey, complexion: :tan, curl: 40 }
}

// A braid along her left side is worked into a high ponytail.
fn tributary() -> Style {
  var hair = whole_head(62, Section {})
  _ = hair.add_section(block((10, 16), (0, 6)), Section {
    steps: [:french_braid(dutch, spot(26, 50))],
  })

  hair.set_section(0, Section { steps: [:join(spot(6, 50), [1])] })
  Style { title: "Tributary", hair, dye: :copper, complexion: :warm, curl: 25 }
}

pub fn blank() -> Style {
  Style { title: "Loose Hair", hair: Hair(60), dye: :chestnut, complexion: :warm }
}

pub fn all() -> List<Style> {
  [
    first(), boxer(), harvest_crown(), siren(), ballerina(), cornrows(), fishtail(), bubbles(),
    loops(), confluence(), tributary(), blank(),
  ]
}
