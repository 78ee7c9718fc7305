import icons { Icon }
import widgets/shortcuts
import widgets/toasts
import widgets/tooltips
import ./page/atmosphere { Atmosphere }
import ./page/chain { Chain, LengthSlider }
import ./page/chart
import ./page/lookbook { Lookbook }
import ./page/salon
import ./page/sections { Sections }
import ./page/sheet_dialog { SheetDialog }
import ./page/stage { Stage }
import ./page/stops { GrowButton }
import ./rules/looks
import ./rules/style { Hair }

// Only the length slider and the Grow button cut or grow hair. A look brings hair of its own.
claim never uses Hair.set_length except [LengthSlider, GrowButton, looks.first, looks.all]
claim never uses Hair.new except [looks.first, looks.all]

type Shortcut = undo | redo

const commands: List<shortcuts.Command<Shortcut>> = [
  shortcuts.Command { id: :undo, label: "Undo", keys: "mod+z" },
  shortcuts.Command { id: :redo, label: "Redo", keys: "mod+shift+z" },
  shortcuts.Command { id: :redo, label: "Redo", keys: "mod+y" },
]

var listener = shortcuts.Listener()

fn press(event: KeyEvent) {
  if event.key == "Escape" { chart.abandon() }
  match @listener.press(event, commands) {
    some(:undo) => salon.go_back()
    some(:redo) => salon.go_forward()
    none => {}
  }
}

view Page() {
  <div class="salon" on.keydown={press(event)}>
    <Masthead/>
    <main class="studio"><Stage/><Atmosphere/></main>
    <Sections/>
    <Chain/>
    <tooltips.Tooltips/>
    <toasts.ToastList/>
  </div>
}

view Masthead() {
  var is_browsing = false
  var is_inking = false

  <header class="masthead">
    <h1>"The Braid Portrait Salon"</h1>
    <button
      class="ghost icon"
      aria-label="Undo"
      data-tip="Undo"
      disabled={not salon.can_undo}
      on.click={salon.go_back()}
    >
      <Icon name={icons.undo_2}/>
    </button>
    <button
      class="ghost icon"
      aria-label="Redo"
      data-tip="Redo"
      disabled={not salon.can_redo}
      on.click={salon.go_forward()}
    >
      <Icon name={icons.redo_2}/>
    </button>
    <button class="browse" on.click={@is_browsing = true}>
      <Icon name={icons.book_open}/>"Lookbook"
    </button>
    <button class="primary" on.click={@is_inking = true}>
      <Icon name={icons.pen_tool}/>"Ink a sheet"
    </button>
  </header>
  if @is_browsing { <Lookbook on.close={@is_browsing = false}/> }
  if @is_inking { <SheetDialog on.close={@is_inking = false}/> }
}
