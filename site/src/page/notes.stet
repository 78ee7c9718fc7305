// The words that go under the views on a sheet: how to make each section.
import ../rules/scalp
import ../rules/style { Hair }
import ../shape/route { Route, joined_at }
import ./words

pub type Voice = heading | plain | warning

pub data Line { text: Text, voice: Voice = :plain }

// A column of the sheet holds this many characters.
const line_length = 42

// A block of lines for each section that has any hair.
pub fn blocks(hair: Hair, routes: [Route]) -> List<List<Line>> {
  var found = List<List<Line>>()
  for index, route in routes {
    if not route.locks.is_empty() { found.push(block(hair, index, routes).flat_map(wrapped)) }
  }

  found
}

fn block(hair: Hair, index: Size, routes: [Route]) -> List<Line> {
  (section, route, joint) = (hair.sections[index], routes[index], joined_at(routes, index))
  var lines: List<Line> = [
    Line { text: "{words.letter(index)} · {scalp.region_name(route.locks)}", voice: :heading },
    Line { text: "{route.locks.size.with_noun("lock", "locks")} of {words.length(route)}" },
  ]

  for number, step in section.steps {
    settings = words.settings(route, number, step)
    text = "{number + 1}. {step.kind().label}, {settings} ({words.outcome(route, number)})"
    lines.push(Line { text })
  }

  for step in route.unwoven {
    lines.push(Line { text: "This section {words.no_room(step)}", voice: :warning })
  }

  if route.stop is some(stop) {
    lines.push(Line { text: "This section {words.stop(section, route, stop)}", voice: :warning })
  }

  is_loose = section.steps.is_empty() and joint is none
  lines + [Line { text: if is_loose { "Loose" } else { "Ends: {words.ends(route, joint)}" } }]
}

fn wrapped(line: Line) -> List<Line> {
  var lines = List<Line>(), text = ""
  for word in unbroken_words(line.text) {
    if text.char_count() + 1 + word.char_count() > line_length {
      lines.push(Line { text: replace(edit text, "   "), voice: line.voice })
    }

    text.add(if text.is_empty() { word } else { " {word}" })
  }

  lines + [Line { text, voice: line.voice }]
}

// A figure and its "cm" count as one word.
fn unbroken_words(text: Str) -> List<Text> {
  var found = List<Text>()
  for word in text.words() {
    if word.starts_with("cm") and found.pop() is some(figure) {
      found.push("{figure} {word}")
    } else {
      found.push(word)
    }
  }

  found
}
