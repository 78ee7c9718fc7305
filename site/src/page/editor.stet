// The settings of the step that's open.
import ../rules/joins { Joint }
import ../rules/scalp { Spot }
import ../rules/steps { Passes, Step }
import ../rules/weave { Weave }
import ./join_editor { JoinEditor }
import ./salon
import ./slider { Slider }
import ./weave_editor { WeaveEditor }
import ./words

pub view Editor(joint: Joint, step: Step) {
  number = joint.step + 1

  <section class="editor" aria-label="Step {number}">
    <p><b>"{number}. {step.kind().label}."</b> " {step.kind().hint}."</p>
    match step {
      :gather(_) => {}
      :join(_, _) => <JoinEditor joint={joint} step={step} on.pick={salon.change_open_step(value)}/>
      :braid(weave, passes) | :braid_to_ends(weave, passes) => <BraidEditor
        weave={weave}
        passes={passes}
        is_to_ends={step is :braid_to_ends(_, _)}
      />
      :french_braid(weave, to) => <WeaveEditor
        weave={weave}
        on.pick={salon.change_open_step(:french_braid(value, to))}
      />
      :coil(quarters) => <Slider
        label="Turns"
        reading={words.turns(quarters)}
        number={quarters}
        least={steps.least_quarters}
        most={steps.most_quarters}
        on.slide={salon.adjust_open_step(:coil(value))}
      />
      :pin(at, slack) => <Slider
        label="Slack"
        reading={if slack == 0 { "none" } else { "a loop of {slack} cm" }}
        number={slack}
        least={0}
        most={steps.most_slack}
        on.slide={salon.adjust_open_step(:pin(at, value))}
      />
      :tie(drop) => <Slider
        label="Drop"
        reading="{drop} cm"
        number={drop}
        least={steps.least_drop}
        most={steps.most_drop}
        on.slide={salon.adjust_open_step(:tie(value))}
      />
    }
    if step.spot() is some(spot) {
      <SpotEditor spot={spot} on.move={salon.adjust_open_step(step.aimed_at(value))}/>
    }
  </section>
}

fn braid(weave: Weave, passes: Passes, is_to_ends: Bool) -> Step {
  if is_to_ends { :braid_to_ends(weave, passes) } else { :braid(weave, passes) }
}

view BraidEditor(weave: Weave, passes: Passes, is_to_ends: Bool) {
  <WeaveEditor weave={weave} on.pick={salon.change_open_step(braid(value, passes, is_to_ends))}/>
  <label>
    <input
      type="checkbox"
      checked={is_to_ends}
      on.change={salon.change_open_step(braid(weave, passes, checked))}
    />
    "To the ends"
  </label>
  if not is_to_ends {
    <Slider
      label="Passes"
      reading={words.passes(passes)}
      number={passes}
      least={1}
      most={steps.most_passes}
      on.slide={salon.adjust_open_step(:braid(weave, value))}
    />
  }
}

view SpotEditor(spot: Spot, on.move: Spot) {
  <p>"Drag the ring on the head, or use the sliders."</p>
  <Slider
    label="Across"
    reading={words.across(spot)}
    number={spot.across}
    least={-50}
    most={50}
    on.slide={on.move(Spot { ..spot, across: value })}
  />
  <Slider
    label="Hairline to nape"
    reading={words.back(spot)}
    number={spot.back}
    least={0}
    most={100}
    on.slide={on.move(Spot { ..spot, back: value })}
  />
}
