// The style that's being worked on, and its history. Every change is saved in the browser.
import storage
import extra/undo
import ../rules/looks
import ../rules/steps { Step }
import ../rules/style { Section, Style }
import ../shape/route

live saved = storage.slot("style", looks.first(), on.outside_change: take_outside_change())

pub var style = @saved.value
var history = undo.History<Style>.new(max_steps: 200)

// It's true from a gesture's first change until the gesture ends.
var is_adjusting = false

var chosen_section: Size = 1
var chosen_step: Size? = 1

// Undo may have taken the chosen section or step away.
pub live section: Size = min(@chosen_section, @hair.sections.size - 1)
pub live steps = @hair.sections[@section].steps

pub live open_step: Size? = if @chosen_step is some(step) and step < @steps.size {
  step
} else {
  none
}

pub live hair = @style.hair
pub live routes = route.routes(@hair)
pub live can_undo = @history.can_undo()
pub live can_redo = @history.can_redo()

pub fn choose(index: Size, step: Size? = none) {
  @chosen_section = index
  @chosen_step = step
}

// Adjusts the chosen section.
pub fn adjust_section(make: fn(edit Section)) {
  index = @section
  var next = copy @hair.sections[index]
  make(edit next)
  adjust(it => it.hair.set_section(index, next))
}

pub fn change_section(make: fn(edit Section)) {
  settle()
  adjust_section(make)
  settle()
}

pub fn adjust_open_step(step: Step) {
  index = @open_step else return
  adjust_section(it => it.steps[index] = copy step)
}

pub fn change_open_step(step: Step) {
  index = @open_step else return
  change_section(it => it.steps[index] = copy step)
}

// Makes a change that Undo takes back by itself.
pub fn change(make: fn(edit Style)) {
  settle()
  adjust(make)
  settle()
}

// Makes one of the many changes of a drag or of typing. Undo takes them all back together, as far
// as the last `settle`.
pub fn adjust(make: fn(edit Style)) {
  var next = @style
  make(edit next)
  if next == @style { return }
  if not @is_adjusting { @history.record(@style) }
  @is_adjusting = true
  @style = next
  @saved.set(@style)
}

pub fn settle() { @is_adjusting = false }

pub fn go_back() {
  settle()
  if @history.undo(edit @style) { @saved.set(@style) }
}

pub fn go_forward() {
  settle()
  if @history.redo(edit @style) { @saved.set(@style) }
}

// Undo would otherwise erase the other tab's work.
fn take_outside_change() {
  settle()
  @history.clear()
  @style = @saved.value
}
