// The looks to start from, and the portraits that the artist has kept.
import browser
import icons { Icon }
import json { Json }
import page
import storage
import widgets/dialog
import widgets/toasts
import ../picture/camera { Camera }
import ../picture/framing { Bounds }
import ../picture/palette { Palette }
import ../picture/pen
import ../picture/portrait
import ../rules/looks
import ../rules/style { Style }
import ../shape/route
import ./salon
import ./words

data Portrait { style: Style, kept_at: Moment }
Portrait is Json

live portraits = storage.records<Portrait>("portraits")

live newest_first =
  @portraits.all.map((id, kept) => (id, kept)).sorted_by(((_, kept)) => -kept.kept_at.ms())

// A style that's kept twice is listed once.
tested claim @portraits.all.all((id, kept) => {
  @portraits.all.all((other_id, other) => id == other_id or kept.style != other.style)
})

pub fn keep(style: Style) { add(Portrait { style, kept_at: Clock.now() }) }

// After a save has failed, one that's listed may not be on the disk, so it's set again.
fn add(portrait: Portrait) {
  for (id, kept) in @newest_first {
    if kept.style != portrait.style { continue }
    if @portraits.has_failed { @portraits.set(id, kept) }
    return
  }

  @portraits.set(page.uuid(), portrait)
}

// Waits to see whether the portraits reach the disk.
pub fn is_stored() -> Bool {
  await until @portraits.is_saved or @portraits.has_failed

  // The failure may be an earlier save's, with this one still on its way.
  if not @portraits.is_saved { await sleep(500ms) }
  @portraits.is_saved
}

action discard(id: Text, kept: Portrait) {
  overlap if running

  @portraits.remove(id)
  if await toasts.show_with_button("Removed {words.title(kept.style)}.", "Put back") { add(kept) }
}

pub view Lookbook(on.close) {
  fn wear(style: Style) {
    // Undo is forgotten at a reload, so it can't hold the only copy of her work.
    if not looks.all().has(salon.style) { keep(salon.style) }
    salon.change(it => it = copy style)
    salon.choose(style.hair.sections.find_where(section => not section.steps.is_empty()) else 0)
    on.close()
  }

  <dialog.Dialog class="lookbook" aria-label="Lookbook" on.close={on.close()}>
    <header>
      <h2>"Lookbook"</h2>
      <p class="muted">
        "Choose a look to work from. If you've changed this one, it's kept below."
      </p>
      <button class="ghost icon" aria-label="Close" on.click={on.close()}>
        <Icon name={icons.x}/>
      </button>
    </header>
    <ul aria-label="Looks">
      for look in looks.all() key look.title {
        <li><Card style={look} on.choose={wear(look)}/></li>
      }
    </ul>
    <h3>"Your portraits"</h3>
    if @newest_first.is_empty() {
      <p class="muted">"Your style is kept here when you save its sheet, or choose another."</p>
    }
    <ul class="kept" aria-label="Your portraits" tabindex="-1">
      for (id, kept) in @newest_first key id {
        <li>
          <Card style={kept.style} on.choose={wear(kept.style)}/>
          <button
            class="icon small discard"
            aria-label="Remove {words.title(kept.style)}"
            on.click={discard(id, kept)}
          >
            <Icon name={icons.trash_2}/>
          </button>
        </li>
      }
    </ul>
  </dialog.Dialog>
}

view Card(style: Style, on.choose) {
  <button class="plain look" class.floating={style.gravity < 50} on.click={on.choose()}>
    <canvas
      width="360"
      height="380"
      aria-hidden="true"
      on.mount={draw_thumbnail(element, style)}
    ></canvas>
    <span>{words.title(style)}</span>
  </button>
}

// A thumbnail leaves out the longest ends, so that the head is large enough to see.
fn draw_thumbnail(canvas: HTMLCanvasElement, style: Style) {
  context = canvas.get_context("2d") else return
  poses = portrait.poses(route.routes(style.hair), portrait.still_air(style))
  whole = Bounds.around(poses)
  bounds = Bounds { top: whole.top.clamp(17.0, 30.0), bottom: -29.0, reach: min(whole.reach, 28.0) }
  colors = Palette(style.dye, style.complexion, :painted)
  picture = portrait.marks(style.hair, poses, Camera(-28.0, tilt: 8.0), colors)
  pen.paint(context, picture, bounds.fit(F64(canvas.width), F64(canvas.height)))
}
