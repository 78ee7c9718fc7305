// Chooses a braid's over-and-under sequence, and shows it as a diagram.
import ../rules/colors { Tag }
import ../rules/weave { Pattern, Side, Weave }

const passes_shown = 6
const slot_width = 15
const pass_height = 20

// One strand's way through one pass of the diagram.
data Thread { strand: Int, level: Int, curve: Text }

// The threads, in the order that they're painted.
fn threads(weave: Weave) -> List<Thread> {
  var found = List<Thread>()
  for strand in 0..weave.strands() {
    var slot = strand
    for pass in 0..passes_shown {
      track = weave.track(pass, slot)
      (from, to, top) = (slot * slot_width, track.to * slot_width, pass * pass_height)
      (middle, bottom) = (top + pass_height / 2, top + pass_height)
      curve = "M{from} {top}C{from} {middle} {to} {middle} {to} {bottom}"
      found.push(Thread { strand, level: track.level, curve })
      slot = track.to
    }
  }

  found.sorted_by(thread => thread.level)
}

pub view WeaveEditor(weave: Weave, on.pick: Weave) {
  width = weave.strands() * slot_width

  <div class="weave">
    <div class="choices">
      <select
        aria-label="Pattern"
        value={weave.pattern()?.name else "own"}
        on.change={if Pattern.from_name(value) is some(pattern) { on.pick(pattern.weave()) }}
      >
        for pattern in Pattern.all { <option value={pattern.name}>{pattern.label}</option> }
        if weave.pattern() is none { <option value="own">"Your own"</option> }
      </select>
      for side in Side.all {
        if weave.lays(side).is_empty() { continue }
        <div class="lays">
          <span>
            if side == :left { "Left goes" } else { "Right goes" }
          </span>
          for nth, lay in weave.lays(side) key nth {
            <button
              class="small"
              aria-label="{side.name} crossing {nth + 1}: {lay.name}"
              data-tip="Swap over and under"
              on.click={on.pick(weave.flipped(side, nth))}
            >
              {lay.name}
            </button>
          }
        </div>
      }
    </div>
    <svg
      viewBox="{-slot_width / 2} 0 {width} {passes_shown * pass_height}"
      role="img"
      aria-label="{weave.strands()} strands: {weave.sequence()}"
    >
      for i, thread in threads(weave) key i {
        <path class="gap" d={thread.curve}/>
        <path class="thread" d={thread.curve} stroke="hsl({Tag.all[thread.strand].hue} 55% 52%)"/>
      }
    </svg>
  </div>
}
