// How a style is put into words, on the page and on the sheet.
import ../rules/colors { Tag }
import ../rules/joins { Joint, Obstacle }
import ../rules/scalp { Spot }
import ../rules/steps { Step }
import ../rules/style { Percent, Section, Style }
import ../shape/route { Route, Stop }
import ../shape/span { Span }

table curl_name(curl: Percent) -> Str {
  0..=9   => "straight"
  10..=44 => "waves"
  45..=74 => "curls"
  else    => "ringlets"
}

table world(gravity: Percent) -> Str {
  100     => "Earth"
  88..=93 => "Venus"
  35..=41 => "Mars"
  14..=19 => "the Moon"
  5..=8   => "Pluto"
  0       => "weightless"
  else    => ""
}

pub fn curl(percent: Percent) -> Text { "{percent}%, {curl_name(percent)}" }

pub fn gravity(percent: Percent) -> Text {
  if world(percent).is_empty() { "{percent}%" } else { "{percent}%, {world(percent)}" }
}

pub fn letter(section: Size) -> Str { Tag.all[section].letter }

// Such as "B, C and D".
fn letters(sections: [Size]) -> Text {
  last = sections.last() else return ""
  if sections.size == 1 { return letter(last) }
  "{sections[..sections.size - 1].map(section => Text(letter(section))).join(", ")} and {letter(last)}"
}

// Such as "gather, braid, coil", or "braid, joined to A".
pub fn outline(section: Section, joint: Joint?) -> Text {
  var parts = section.steps.map(step => step.kind().label.lower_ascii().replace("french", "French"))
  if joint is some(taker) { parts.push("joined to {letter(taker.section)}") }
  if parts.is_empty() { "loose" } else { parts.join(", ") }
}

// Lengths in millimeters, to the nearest centimeter, such as "12 cm" or "4–31 cm".
pub fn centimeters(span: Span) -> Text {
  (low, high) = ((span.least + 5) / 10, (span.most + 5) / 10)
  if low == high { "{low} cm" } else { "{low}–{high} cm" }
}

pub fn length(found: Route) -> Text { centimeters(Span.of(found.own_lengths().map(it => Int(it)))) }

pub fn across(spot: Spot) -> Text {
  if spot.across == 0 { return "middle" }
  "{spot.across.abs() * 2}% to her {if spot.across > 0 { "left" } else { "right" }}"
}

table level(back: scalp.Back) -> Str {
  0..=14  => "hairline"
  15..=34 => "top"
  35..=54 => "crown"
  55..=79 => "back"
  else    => "nape"
}

pub fn back(spot: Spot) -> Text { "{spot.back}%, {level(spot.back)}" }

// Such as "the crown" or "the left nape".
fn place(spot: Spot) -> Text {
  side = if spot.across > 0 { "left" } else { "right" }
  if spot.across.abs() > 40 and 25 < spot.back < 80 { return "the {side} ear" }
  if spot.across.abs() > 12 { "the {side} {level(spot.back)}" } else { "the {level(spot.back)}" }
}

fn quarters(count: Size) -> Text {
  fraction = ["", "¼", "½", "¾"][count % 4]
  if 0 < count < 4 { fraction } else { "{count / 4}{fraction}" }
}

pub fn turns(count: Size) -> Text {
  "{quarters(count)} {if count > 4 { "turns" } else { "turn" }}"
}

pub fn passes(count: Size) -> Text { count.with_noun("pass", "passes") }

// What a step does, to follow its name. A French braid has as many passes as there's room for, and
// a braid to the ends as many as there's hair for, so only the route knows how many those are.
pub fn settings(found: Route, index: Size, step: Step) -> Text {
  wanted = found.wanted[index]
  match step {
    :gather(spot) => "at {place(spot)}"
    :braid(weave, count) => "{passes(count)}: {weave.sequence()}"
    :braid_to_ends(weave, _) if not found.has_finished(index) => "to the ends: {weave.sequence()}"
    :braid_to_ends(weave, _) => "{passes(wanted)} to the ends: {weave.sequence()}"
    :french_braid(_, spot) if wanted == 0 => "to {place(spot)}: not woven"
    :french_braid(weave, spot) => "{passes(wanted)} to {place(spot)}: {weave.sequence()}"
    :coil(count) => turns(count)
    :pin(spot, 0) => "at {place(spot)}"
    :pin(spot, slack) => "at {place(spot)}, with {slack} cm of slack"
    :tie(drop) => "{drop} cm further down"
    :join(spot, []) => "at {place(spot)}"
    :join(spot, named) => "with {letters(named)} at {place(spot)}"
  }
}

// How much hair a step took, or why it didn't.
pub fn outcome(found: Route, step: Size) -> Text {
  if found.stop is some(stop) and stop.step <= step {
    return if stop.step == step { "ran out" } else { "not reached" }
  }

  if found.spent[step].most == 0 { "none extra" } else { centimeters(found.spent[step]) }
}

// Such as "could not finish step 2, Braid. The first locks ran out after 9 of 17 passes."
pub fn stop(section: Section, found: Route, stopped: Stop) -> Text {
  step = section.steps[stopped.step]
  var sentences: List<Text> = ["could not finish step {stopped.step + 1}, {step.kind().label}."]
  if stopped.done > 0 {
    progress = if step is :coil(_) {
      "{quarters(stopped.done)} of {turns(stopped.wanted)}"
    } else {
      "{stopped.done} of {passes(stopped.wanted)}"
    }

    sentences.push("The first locks ran out after {progress}.")
  }

  if found.shares(stopped.step) {
    sentences.append(faults(stopped))
  } else if stopped.done == 0 {
    sentences.push("The hair is too short for it.")
  }

  sentences.join(" ")
}

// Such as "Section B stopped earlier." and "Sections A and C are too short for it."
fn faults(stopped: Stop) -> List<Text> {
  var sentences = List<Text>()
  if not stopped.stopped_earlier.is_empty() {
    sentences.push("{subject(stopped.stopped_earlier)} stopped earlier.")
  }

  short = stopped.short.map(it => it.section)
  if not short.is_empty() {
    sentences.push(
      "{subject(short)} {if short.size == 1 { "is" } else { "are" }} too short for it."
    )
  }

  sentences
}

fn subject(sections: [Size]) -> Text {
  "{if sections.size == 1 { "Section" } else { "Sections" }} {letters(sections)}"
}

// Why a Join in `section` can't name `other`.
pub fn obstacle(section: Size, other: Size, why: Obstacle) -> Text {
  match why {
    :taken(taker) => "Already named by {letter(taker.section)} at step {taker.step + 1}."
    :circle => "This would close a circle, since {letter(section)} is joined to {letter(other)}."
  }
}

// Why these sections aren't offered longer hair.
pub fn braided_away(sections: [Size], is_named: Bool) -> Text {
  hair = if is_named { "just {letters(sections)}" } else { "it" }
  "Growing {hair} wouldn't leave enough after a braid to the ends."
}

pub fn no_room(step: Size) -> Text { "has no room to weave step {step + 1}, French braid." }

// What becomes of the hair that none of a section's steps used. `joint` is the Join that took it.
pub fn ends(found: Route, joint: Joint?) -> Text {
  if joint is some(taker) {
    return "joined to {letter(taker.section)} at step {taker.step + 1}"
  }

  left = centimeters(Span.of(found.left[..found.held()]))
  if found.is_tucked and not found.moves.is_empty() {
    "{left} tucked in"
  } else {
    "{left} left free"
  }
}

pub fn title(style: Style) -> Text {
  if style.title.is_blank() { "Untitled" } else { style.title.trim() }
}

// Such as "two-moons.png".
pub fn file_name(style: Style) -> Text {
  var name = ""
  for letter in style.title.lower_ascii().chars {
    is_safe = letter is 'a'..='z' | '0'..='9' or Int(letter) > 191
    name.push_char(if is_safe { letter } else { ' ' })
  }

  if name.is_blank() { "portrait.png" } else { "{name.words().list().join("-")}.png" }
}
