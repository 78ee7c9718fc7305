// Says which step each section could not finish, and offers the hair that would finish it. It
// also warns of each French braid that had no room, which more hair wouldn't help.
import icons { Icon }
import ../rules/style { Centimeters }
import ../shape/offers { offers }
import ./salon
import ./words

pub view Stops() {
  <div class="stops" role="status">
    for index, found in salon.routes key index {
      stop = found.stop else continue
      section = salon.hair.sections.get(index) else continue
      <div class="stop">
        <Icon name={icons.scissors}/>
        <p><b>"Section {words.letter(index)}"</b> " {words.stop(section, found, stop)}"</p>
        <Offers section={index} is_named={found.shares(stop.step)}/>
      </div>
    }

    // These come last, so that they never push a stop out of sight.
    for index, found in salon.routes key index {
      for step in found.unwoven {
        <div class="stop">
          <Icon name={icons.triangle_alert}/>
          <p>
            <b>"Section {words.letter(index)}"</b>
            " {words.no_room(step)} Move its ring further along, or shorten the steps before it."
          </p>
        </div>
      }
    }
  </div>
}

// Where several sections share a step, each offer says which one it's for.
view Offers(section: Size, is_named: Bool) {
  live offered = if section < salon.routes.size {
    offers(salon.hair, salon.routes, section)
  } else {
    []
  }

  live braided_away =
    @offered.filter(offer => offer.remedy == :braided_away).map(offer => offer.section)

  for offer in @offered key offer.section {
    match offer.remedy {
      :grow(length) => <GrowButton section={offer.section} length={length} is_named={is_named}/>
      :too_long(needed) => {
        subject = if is_named { "Section {words.letter(offer.section)}" } else { "It" }
        <small>"{subject} needs {needed} cm, and hair only grows to {style.longest}."</small>
      }
      :braided_away => {}
    }
  }
  if not @braided_away.is_empty() {
    <small class="long">{words.braided_away(@braided_away, is_named)}</small>
  }
}

pub view GrowButton(section: Size, length: Centimeters, is_named: Bool) {
  label = "Grow to {length} cm in section {words.letter(section)}"

  <button
    class="small"
    aria-label={label}
    on.click={salon.change(it => it.hair.set_length(section, length))}
  >
    if is_named { {label} } else { "Grow to {length} cm" }
  </button>
}
