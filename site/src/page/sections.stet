// The panel where the scalp is divided, and a section is chosen.
import icons { Icon }
import widgets/menus
import widgets/toasts
import ../picture/camera { Dot }
import ../rules/colors { Tag }
import ../rules/partings { Halving, Refusal }
import ../rules/scalp
import ../rules/style { Hair, Section }
import ./words
import ../shape/route { Route, joined_at }
import ./chart { Chart, Tool }
import ./chart_layout
import ./salon

var tool = Tool.part

// Makes a change that gives the section to choose next, or else says why it can't be made.
fn divide(change: fn(edit Hair) -> Size fails Refusal) -> ignorable Bool {
  var hair = copy salon.hair
  section = change(edit hair) catch refusal {
    toasts.show(refusal.reason, kind: :warning)
    return false
  }

  salon.change(it => it.hair = copy hair)
  salon.choose(section)
  true
}

pub fn part_along(from: Dot, to: Dot) {
  divide((edit hair) => {
    section = chart_layout.crossed_section(hair, from, to) else fail Refusal.one_sided
    partings.part(edit hair, section, lock => chart_layout.is_left_of(lock, from, to))
    hair.sections.size - 1
  })
}

fn halve(way: Halving) {
  divide((edit hair) => {
    partings.halve(edit hair, salon.section, way)
    hair.sections.size - 1
  })
}

fn add_empty() {
  is_added = divide((edit hair) => {
    if not hair.add_section([], Section {}) { fail Refusal.no_room }
    hair.sections.size - 1
  })

  if is_added { @tool = :brush }
}

fn mirror() {
  divide((edit hair) => partings.mirror(edit hair, salon.section))
}

fn remove() {
  section = salon.section
  salon.change(it => it.hair.remove_section(section))
  salon.choose(max(section, 1) - 1)
}

pub view Sections() {
  <section class="panel sections" aria-labelledby="sections-title">
    <header>
      <h2 id="sections-title">"Sections"</h2>
      <div class="segmented" role="group" aria-label="Tool">
        for choice in Tool.all {
          <button class="small" aria-pressed={choice == @tool} on.click={@tool = choice}>
            {choice.label}
          </button>
        }
      </div>
    </header>
    <Chart tool={@tool}/>
    <p class="muted hint">{@tool.hint}</p>
    <ul>
      for section, route in salon.routes key section { <Row section={section} route={route}/> }
    </ul>
    <footer>
      <menus.Menu class="small">
        view label() { <Icon name={icons.plus}/> "New" }
        for way in Halving.all {
          <menus.MenuItem on.click={halve(way)}>{way.label}</menus.MenuItem>
        }
        <menus.MenuItem on.click={add_empty()}>"Brush in a new section"</menus.MenuItem>
      </menus.Menu>
      <button
        class="small"
        data-tip="Copy this section and its steps to the other side"
        on.click={mirror()}
      >
        "Mirror"
      </button>
      <button
        class="small"
        data-tip="Give this section's locks to its neighbor in the list"
        disabled={salon.hair.sections.size == 1}
        on.click={remove()}
      >
        "Remove"
      </button>
    </footer>
  </section>
}

view Row(section: Size, route: Route) {
  steps = salon.hair.sections.get(section) else return
  outline = words.outline(steps, joined_at(salon.routes, section))

  <li>
    <button
      class="plain"
      aria-pressed={section == salon.section}
      aria-label="Section {words.letter(section)}"
      aria-describedby="about-{section}"
      on.click={salon.choose(section)}
    >
      <Letter section={section}/>
      <span id="about-{section}" class="about">
        <b>{scalp.region_name(route.locks)}</b>
        " "
        <small>"{route.locks.size.with_noun("lock", "locks")} · {outline}"</small>
      </span>
      if route.stop is not none { <Icon class="danger" name={icons.triangle_alert}/> }
    </button>
  </li>
}

pub view Letter(section: Size) {
  <span class="letter" style.background-color="hsl({Tag.all[section].hue} 58% 68%)">
    {words.letter(section)}
  </span>
}
