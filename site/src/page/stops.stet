// Says which step each section could not finish, and offers the hair that would finish it. It
// also warns of each French braid that had no room, which more hair wouldn't help.
import icons { Icon }
import ../rules/style { Centimeters }
import ../shape/route { Shortfall }
import ./salon
import ./words

pub view Stops() {
  <div class="stops" role="status">
    for index, found in salon.routes key index {
      stop = found.stop else continue
      section = salon.hair.sections.get(index) else continue
      <div class="stop">
        <Icon name={icons.scissors}/>
        <p><b>"Section {words.letter(index)}"</b> " {words.stop(section, found, stop)}"</p>
        for short in stop.short key short.section {
          <Remedy short={short} is_named={found.shares(stop.step)}/>
        }
      </div>
    }

    // These come last, so that they never push a stop out of sight.
    for index, found in salon.routes key index {
      for step in found.unwoven {
        <div class="stop">
          <Icon name={icons.triangle_alert}/>
          <p>
            <b>"Section {words.letter(index)}"</b>
            " {words.no_room(step)} Move its ring further along, or shorten the steps before it."
          </p>
        </div>
      }
    }
  </div>
}

// Where several sections share a step, each offer says which one it's for.
view Remedy(short: Shortfall, is_named: Bool) {
  found = salon.routes.get(short.section) else return

  if found.grown_length(short.needed) is some(length) {
    <GrowButton section={short.section} length={length} is_named={is_named}/>
  } else {
    subject = if is_named { "Section {words.letter(short.section)}" } else { "It" }
    <small>"{subject} needs {short.needed} cm, and hair only grows to {style.longest}."</small>
  }
}

pub view GrowButton(section: Size, length: Centimeters, is_named: Bool) {
  label = "Grow to {length} cm in section {words.letter(section)}"

  <button
    class="small"
    aria-label={label}
    on.click={salon.change(it => it.hair.set_length(section, length))}
  >
    if is_named { {label} } else { "Grow to {length} cm" }
  </button>
}
