// The panel for the chosen section: its length, its chain of steps, and what's left at the end.
import icons { Icon }
import json
import extra/sortable { Sortable }
import ../rules/joins { Joint }
import ../rules/scalp
import ../rules/steps { Kind, Step }
import ../rules/style
import ../shape/route { joined_at }
import ./editor { Editor }
import ./salon
import ./sections { Letter }
import ./slider { Slider }
import ./words

// A step has no id of its own, so its row is known by its settings. That lets the row keep the
// focus when it's moved.
data Row { id: Text, index: Size, step: Step }

live rows = List.filled_by(salon.steps.size, index => {
  step = salon.steps[index]
  twins = salon.steps[..index].count(earlier => earlier == step)
  Row { id: "{json.encode(step)} {twins}", index, step }
})

live found = salon.routes[salon.section]
live joint = joined_at(salon.routes, salon.section)

fn open(index: Size) { salon.choose(salon.section, step: index) }

fn add(kind: Kind) {
  index = salon.steps.size
  if index == style.most_steps { return }
  step = steps.suggested(kind, @found.locks, salon.steps)
  salon.change_section(it => it.add_step(step))
  open(index)
}

fn remove(index: Size) {
  kept = @rows.filter(row => row.index != index)
  rearrange(kept, it => it.remove_step(index))
}

fn reorder(move: sortable.Move<Text>) {
  var moved = copy @rows
  move.apply(edit moved, row => row.id)
  rearrange(moved, it => it.steps = moved.map(row => row.step))
}

// Makes a change that leaves these rows. The step that was open stays open, wherever it has gone.
fn rearrange(arranged: [Row], make: fn(edit style.Section)) {
  still_open = arranged.find_where(row => salon.open_step == row.index)
  salon.change_section(make)
  salon.choose(salon.section, step: still_open)
}

pub view Chain() {
  section = salon.section

  <section class="panel chain" aria-labelledby="chain-title">
    <header>
      <Letter section={section}/>
      <h2 id="chain-title">{scalp.region_name(@found.locks)}</h2>
    </header>
    if @found.locks.is_empty() {
      <p class="muted">
        "This section has no locks. Choose Brush, and drag over the chart to give it some."
      </p>
    } else {
      <LengthSlider section={section}/>
      <Steps/>
      <AddStep/>
      if salon.open_step is some(index) and salon.steps.get(index) is some(step) {
        <Editor key={(section, index)} joint={Joint { section, step: index }} step={step}/>
      }
    }
  </section>
}

pub view LengthSlider(section: Size) {
  <Slider
    label="Hair length"
    reading={words.length(@found)}
    number={(@found.own_lengths().max() else 0) / 10}
    least={style.shortest}
    most={style.longest}
    on.slide={salon.adjust(it => it.hair.set_length(section, value))}
  />
}

view Steps() {
  if @rows.is_empty() {
    if @joint is none {
      <p class="muted no-steps">"This hair hangs loose. Add a step to start its chain."</p>
    } else {
      <p class="muted no-steps">"Add a step to work this hair before it's joined."</p>
      <Ends/>
    }

    return
  }

  <div class="steps">
    <div class="captions" aria-hidden="true"><span>"Steps"</span><span>"Hair used"</span></div>
    <Sortable
      items={@rows}
      id={row => row.id}
      name={row => "step {row.index + 1}, {row.step.kind().label}"}
      label="Steps"
      by_handle_only
      on.move={reorder(value)}
    >
      view row(item) { <StepRow row={item}/> }
    </Sortable>
    <Ends/>
  </div>
}

// Once hair is joined, the section that took it decides whether it's tucked in.
view Ends() {
  <div class="ends">
    if @joint is none {
      <label>
        <input
          type="checkbox"
          checked={salon.hair.sections[salon.section].is_tucked}
          on.change={salon.change_section(it => it.is_tucked = checked)}
        />
        "Tuck in the ends"
      </label>
    } else {
      <span>"Ends"</span>
    }
    <span class="left">{words.ends(@found, @joint)}</span>
  </div>
}

view StepRow(row: Row) {
  if row.index >= @found.spent.size { return }

  stopped_at = @found.stop?.step else @found.spent.size

  <div class="step" class.failed={row.index == stopped_at} class.skipped={row.index > stopped_at}>
    <button
      class="plain"
      aria-label="Edit step {row.index + 1}"
      aria-describedby="step-{row.index}"
      aria-pressed={salon.open_step == row.index}
      on.click={open(row.index)}
    >
      <span id="step-{row.index}" class="summary">
        <b>"{row.index + 1}. {row.step.kind().label}"</b> " "
        <span class="outcome">{words.outcome(@found, row.index)}</span> " "
        <small>{words.settings(@found, row.index, row.step)}</small>
      </span>
    </button>
    <button
      class="ghost icon small"
      aria-label="Remove step {row.index + 1}"
      on.click={remove(row.index)}
    >
      <Icon name={icons.x}/>
    </button>
  </div>
}

view AddStep() {
  is_full = @rows.size == style.most_steps

  <div class="add" role="group" aria-label="Add a step">
    for kind in Kind.all {
      <button
        class="small"
        aria-label="Add {kind.label}"
        data-tip={kind.hint}
        disabled={is_full}
        on.click={add(kind)}
      >
        "+ {kind.label}"
      </button>
    }
  </div>
  if is_full {
    <p class="muted">"A chain holds {style.most_steps} steps at most."</p>
  }
}
