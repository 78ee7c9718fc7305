// Says which step each section could not finish, and offers the hair that would finish it. It
// also warns of each French braid that had no room, which more hair wouldn't help.
import icons { Icon }
import ../rules/style { Centimeters }
import ./salon
import ./words

pub view Stops() {
  <div class="stops" role="status">
    for index, found in salon.routes key index {
      stop = found.stop else continue
      section = salon.hair.sections.get(index) else continue
      <div class="stop">
        <Icon name={icons.scissors}/>
        <p><b>"Section {words.letter(index)}"</b> " {words.stop(section, stop)}"</p>
        for short in stop.short key short.section {
          if salon.routes[short.section].grown_length(short.needed) is some(length) {
            <GrowButton section={short.section} length={length}/>
          } else {
            <small>"It needs {short.needed} cm, and hair only grows to {style.longest}."</small>
          }
        }
      </div>
    }

    // These come last, so that they never push a stop out of sight.
    for index, found in salon.routes key index {
      for step in found.unwoven {
        <div class="stop">
          <Icon name={icons.triangle_alert}/>
          <p>
            <b>"Section {words.letter(index)}"</b>
            " {words.no_room(step)} Move its ring further along, or shorten the steps before it."
          </p>
        </div>
      }
    }
  </div>
}

pub view GrowButton(section: Size, length: Centimeters) {
  <button
    class="small"
    aria-label="Grow to {length} cm in section {words.letter(section)}"
    on.click={salon.change(it => it.hair.set_length(section, length))}
  >
    "Grow to {length} cm"
  </button>
}
