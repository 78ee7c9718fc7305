// Shows the inked sheet, and saves it.
import browser
import icons { Icon }
import widgets/dialog
import widgets/toasts
import ../picture/portrait
import ../shape/drape { Air }
import ./lookbook
import ./salon
import ./sheet { Profile }
import ./steering
import ./words

const profiles: List<Profile> = [:right, :left]

var has_wash = true
var profile: Profile = :right

pub view SheetDialog(on.close) {
  // Floating hair is caught as it was when the sheet was asked for.
  var moment = steering.table.air.time

  fn ink() -> HTMLCanvasElement {
    canvas = document.element("canvas#sheet")
    air = Air { ..portrait.still_air(salon.style), time: @moment }
    sheet.draw(canvas, salon.style, air, if @has_wash { :washed } else { :inked }, @profile)
    canvas
  }

  task keep_inked {
    restart on salon.style, @has_wash, @profile

    // The sheet is large, so it waits for a pause in the typing.
    await sleep(100ms)
    _ = ink()
  }

  fn save() {
    canvas = ink()
    name = words.file_name(salon.style)
    lookbook.keep(salon.style)
    picture = await canvas.blob("image/png") else {
      toasts.show("This browser couldn't make the picture.", kind: :error)
      return
    }

    Files.download(File([picture], name, type: "image/png"))
    if await lookbook.is_stored() {
      toasts.show("Saved as {name}, and kept in the lookbook.", kind: :success)
    } else {
      toasts.show("Saved as {name}, but the lookbook couldn't keep it.", kind: :warning)
    }
  }

  // Escape removes the name's field while it has the focus, so it gets no change event.
  fn close() {
    salon.settle()
    on.close()
  }

  <dialog.Dialog class="portrait" aria-label="Portrait sheet" on.close={close()}>
    <header>
      <input
        aria-label="Name of the style"
        placeholder="Name this style"
        maxlength="40"
        value={salon.style.title}
        on.input={salon.adjust(it => it.title = copy value)}
        on.change={salon.settle()}
      />
      <div class="segmented" role="group" aria-label="Side view">
        for choice in profiles {
          <button aria-pressed={choice == @profile} on.click={@profile = choice}>
            {choice.caption}
          </button>
        }
      </div>
      <label><input type="checkbox" role="switch" checked={edit @has_wash}/>"Color wash"</label>
      <button class="primary" autofocus on.click={await save()}>
        <Icon name={icons.download}/>"Save sheet"
      </button>
      <button class="ghost icon" aria-label="Close" on.click={close()}>
        <Icon name={icons.x}/>
      </button>
    </header>
    <canvas
      id="sheet"
      role="img"
      aria-label="{words.title(salon.style)}, from the front, {@profile.caption.lower_ascii()} and the back"
    ></canvas>
  </dialog.Dialog>
}
