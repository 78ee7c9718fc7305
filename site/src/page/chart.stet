// The scalp chart, where partings are drawn and locks are brushed from one section to another.
import ../picture/camera { Dot, dot }
import ../rules/colors { Tag }
import ../rules/scalp { columns, rows }
import ./chart_layout { size }
import ./salon
import ./sections

pub table Tool | label: Str | hint: Str {
  part         | "Part"     | "Drag a line across a section to part it. Tap a section to choose it."
  brush        | "Brush"    | "Drag over locks to add them to the chosen section, or use the arrow keys and Space."
}

// A press that moves less than this is a tap.
const shortest_parting = 14.0

data Stroke { pointer: Int, from: Dot, to: Dot }

var stroke: Stroke? = none
var is_hovered = false

// The lock that the keyboard is on. It starts at the crown.
var cursor = rows / 2 * columns + columns / 2
var is_keyed = false

// While the chart is in use, the head shows each section in its color.
pub live is_in_use = @is_hovered or @is_keyed or @stroke is not none

live partings =
  chart_layout.partings(salon.hair).map(((from, to)) => "M{text(from)}L{text(to)}").join("")

const cells: List<Text> = chart_layout.cells.map(corners => corners.map(text).join(" "))

fn text(at: Dot) -> Text { "{at.x.to_fixed(1)},{at.y.to_fixed(1)}" }

fn position(event: PointerEvent) -> Dot { dot(event.x, event.y) * (size / event.width) }

fn press(event: PointerEvent, tool: Tool) {
  if event.button != 0 or @stroke is not none { return }
  at = position(event)
  @stroke = Stroke { pointer: event.id, from: at, to: at }
  salon.settle()
  if tool == :brush { brush(at, at) }
}

fn move(event: PointerEvent, tool: Tool) {
  held = @stroke else return
  if held.pointer != event.id { return }
  if tool == :brush { brush(held.to, position(event)) }
  @stroke = Stroke { ..held, to: position(event) }
}

fn lift(event: PointerEvent, tool: Tool) {
  held = @stroke else return
  if held.pointer != event.id { return }
  abandon()
  if tool == :brush { return }
  if (held.to - held.from).length() >= shortest_parting {
    return sections.part_along(held.from, held.to)
  }

  if chart_layout.lock_at(held.from) is some(lock) { salon.choose(salon.hair.locks[lock].section) }
}

pub fn abandon() {
  if @stroke.take() is not none { salon.settle() }
}

fn brush(from: Dot, to: Dot) {
  section = salon.section
  salon.adjust(it => it.hair.brush(chart_layout.brushed(from, to), section))
}

// The arrows move from lock to lock. Space does what a tap would, and Shift brushes on the way.
fn press_key(event: KeyEvent, tool: Tool) {
  (across, back) = match event.key {
    "ArrowLeft" => (-1, 0)
    "ArrowRight" => (1, 0)
    "ArrowUp" => (0, 1)
    "ArrowDown" => (0, -1)
    " " => (0, 0)
    else => return
  }

  event.prevent_default()
  row = (@cursor / columns + back).clamp(0, rows - 1)
  lock = row * columns + (@cursor % columns + across).clamp(0, columns - 1)
  @cursor = lock
  @is_keyed = true
  section = salon.section
  match tool {
    :brush => if event.key == " " or event.shift {
      salon.change(it => it.hair.brush([lock], section))
    }
    :part => if event.key == " " { salon.choose(salon.hair.locks[lock].section) }
  }
}

pub view Chart(tool: Tool) {
  <svg
    id="chart"
    viewBox="0 0 {size} {size}"
    role="img"
    tabindex="0"
    aria-label="The scalp from above, in {salon.hair.sections.size.with_noun("section", "sections")}"
    on.pointerdown={press(event, tool)}
    on.pointermove={move(event, tool)}
    on.pointerup={lift(event, tool)}
    on.pointercancel={abandon()}
    on.pointerenter={@is_hovered = true}
    on.pointerleave={@is_hovered = false}
    on.keydown={press_key(event, tool)}
    on.blur={@is_keyed = false}
  >
    <path
      class="feature"
      d="M118 233Q130 270 142 233M25 108C6 102 8 148 25 146M235 108C254 102 252 148 235 146"
    />
    <text x="130" y="10">"nape"</text>
    <text x="32" y="250">"her right"</text>
    <text x="230" y="250">"her left"</text>
    for number, lock in salon.hair.locks key number {
      is_chosen = lock.section == salon.section
      hue = Tag.all[lock.section].hue
      <polygon
        points={cells[number]}
        fill="hsl({hue} {if is_chosen { 58 } else { 44 }}% {if is_chosen { 58 } else { 80 }}%)"
      />
    }
    <path class="parting" d={@partings}/>
    for section, route in salon.routes key section {
      at = chart_layout.label_position(route.locks) else continue
      <text class="letter" x={at.x} y={at.y + 5.0}>{Tag.all[section].letter}</text>
    }
    <polygon class="cursor" points={cells[@cursor]}/>
    if tool == :part and @stroke is some(held) {
      <line x1={held.from.x} y1={held.from.y} x2={held.to.x} y2={held.to.y}/>
    }
  </svg>
}
