// Ticks the sections that a Join names, and says why any of them can't be ticked.
import ../rules/joins { Joint }
import ../rules/scalp
import ../rules/steps { Step }
import ./salon
import ./sections { Letter }
import ./words

// `step` is the Join that's at `joint`.
pub view JoinEditor(joint: Joint, step: Step, on.pick: Step) {
  if salon.routes.size == 1 {
    <p class="alone">"There's no other section to join yet. Part the scalp to make one."</p>
    return
  }

  <ul aria-label="Sections to join">
    for other, found in salon.routes key other {
      if other == joint.section { continue }
      obstacle = joins.obstacle(salon.hair.sections, joint, other)
      <li>
        <label>
          <input
            type="checkbox"
            aria-label="Join with {words.letter(other)}"
            aria-describedby="join-{other}"
            checked={step.named().has(other)}
            disabled={obstacle is not none}
            on.change={on.pick(step.ticked(other, checked))}
          />
          <Letter section={other}/>
          <span id="join-{other}" class="about" class.muted={obstacle is not none}>
            if obstacle is some(why) {
              {words.obstacle(joint.section, other, why)}
            } else {
              {scalp.region_name(found.locks)}
            }
          </span>
        </label>
      </li>
    }
  </ul>
}
