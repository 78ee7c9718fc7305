import json
import ../helpers/styles { look }
import ./partings
import ./scalp { Spot }
import ./style { Hair }

const nape = Spot { across: 0, back: 90 }

fn joining(names: List<Size>) -> Section { Section { steps: [:join(nape, names)] } }

// Six Rivers, where C has a Join with E, and A has one with C. B, D and E have Joins with nobody.
fn rivers() -> Hair {
  var hair = look("Six Rivers")
  for section in [1, 3, 4] { hair.set_section(section, joining([])) }
  hair.set_section(2, joining([4]))
  hair.set_section(0, joining([2]))
  hair
}

fn names(hair: Hair) -> List<List<Size>> {
  hair.sections.map(section => section.steps.flat_map(step => step.named()))
}

test "a section that's taken, or that would close a circle, can't be ticked" {
  sections = rivers().sections
  (in_a, in_c) = (Joint { section: 0, step: 0 }, Joint { section: 2, step: 0 })
  (in_d, in_e) = (Joint { section: 3, step: 0 }, Joint { section: 4, step: 0 })
  expect obstacle(sections, in_e, 0) == some(:circle)
    and obstacle(sections, in_e, 2) == some(:taken(in_a))
  expect obstacle(sections, in_d, 0) is none and obstacle(sections, in_d, 3) == some(:circle)
  expect obstacle(sections, in_d, 2) == some(:taken(in_a))
    and obstacle(sections, in_d, 4) == some(:taken(in_c))
  expect obstacle(sections, in_a, 2) is none
}

test "Mirror's copy names nobody, and names follow their hair as sections are removed" {
  var hair = rivers()
  expect partings.mirror(edit hair, 0) == 5 and hair.sections[5] == joining([])
  expect names(hair) == [[2], [], [4], [], [], []]
  hair.remove_section(1)
  expect names(hair) == [[1], [3], [], [], []]
  hair.remove_section(1)
  expect names(hair) == [[], [], [], []]
}

test "saved hair is refused if a section is named twice, joined to itself or not there" {
  saved = json.encode(rivers())
  expect json.try_decode<Hair>(saved) == rivers()
  expect json.try_decode<Hair>(saved.replace("[4]", "[3,4]")) is not none
  for wrong in ["[0]", "[2]", "[4,2]", "[6]", "[-1]"] {
    expect json.try_decode<Hair>(saved.replace("[4]", wrong)) is none
  }

  expect json.try_decode<Hair>(saved.replace("[4]", "[0,4]").replace("[2]", "[2,5]")) is none
}

type Small = Int where 0 <= it < most_sections

// A slow model, which follows each section up through the Joins that name it.
fn is_tangled(sections: [Section]) -> Bool {
  var owners = Map<Size, Size>()
  for index, section in sections {
    for name in section.steps.flat_map(step => step.named()) {
      if owners.has(name) or name >= sections.size { return true }
      owners[name] = index
    }
  }

  for start in 0..sections.size {
    var at = Size(start)
    for _ in 0..sections.size {
      at = owners.get(at) else break
      if at == start { return true }
    }
  }

  false
}

test "a tick is refused just if it would name a section twice or join one to itself" (
  ticks: List<(Small, Bool, Small)>,
) {
  var sections = List.filled(most_sections, Section { steps: [:join(nape, []), :join(nape, [])] })
  for (section, is_second, other) in ticks {
    joint = Joint { section, step: if is_second { 1 } else { 0 } }
    var next = copy sections
    next[section].steps[joint.step] = sections[section].steps[joint.step].ticked(other, true)
    expect (obstacle(sections, joint, other) is not none) == is_tangled(next)
    expect are_sound(next) == not is_tangled(next)
    if are_sound(next) { sections = next }
  }
}

test "a circle of any size is found, and a line isn't one" {
  size = each(1..=most_sections)
  expect have_a_circle(List.filled_by(size, i => joining([(i + 1) % size])))
  expect are_sound(List.filled_by(size, i => joining(if i == 0 { [] } else { [i - 1] })))
}
