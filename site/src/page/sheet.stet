// Inks a sheet: the style from the front, the side and the back, with its notes underneath.
import browser
import ../picture/camera { Camera, Dot, dot }
import ../picture/framing { Bounds, Framing }
import ../picture/mannequin
import ../picture/marks { Mark }
import ../picture/palette { Finish, Palette, paper, sheet_ink }
import ../picture/pen { Pen }
import ../picture/portrait { Side }
import ../rules/style { Hair, Style }
import ../shape/drape { Air }
import ../shape/pose { Pose }
import ../shape/route
import ./chart_layout
import ./notes { Line }
import ./sheet_key
import ./words

// These are all in pixels.
const width = 2400.0
const margin = 100.0
const view_width = (width - 2.0 * margin) / 3.0
const views_top = 250.0
const views_height = 900.0
const notes_top = views_top + views_height + 130.0
const key_width = 320.0
const column_width = (width - 2.0 * margin - key_width) / 4.0
const line_height = 32.0

const serif = `"Iowan Old Style", "Palatino Linotype", Palatino, Georgia, serif`
const pencil = "#8f8170"

// The levels that an artist checks from one view to the next, in centimeters.
const guides: List<(Text, F64)> = [("crown", 9.0), ("eyes", -2.2), ("chin", -11.9)]

// The side of her that the middle view shows.
pub type Profile = Side where it is :right | :left

pub fn draw(canvas: HTMLCanvasElement, style: Style, air: Air, finish: Finish, profile: Profile) {
  claim before draw_notes(_, written) {
    written == notes.blocks(style.hair, route.routes(style.hair))
  }

  claim after draw_views(_, _, _, _, _) returned _ { draw_notes called }

  routes = route.routes(style.hair)
  blocks = notes.blocks(style.hair, routes)
  height = notes_top + max(notes_height(blocks), 290.0) + 50.0
  canvas.width = width
  canvas.height = height
  context = canvas.get_context("2d") else return
  context.fill_style = paper
  context.fill_rect(0, 0, width, height)
  context.stroke_style = sheet_ink
  context.line_width = 3
  context.stroke_rect(40, 40, width - 80.0, height - 80.0)

  draw_heading(context, style)
  draw_views(context, style, portrait.poses(routes, air), finish, profile)
  draw_key(context, style.hair)
  draw_notes(context, blocks)
}

fn write(
  context: Pen,
  text: Str,
  x: F64,
  y: F64,
  font: Str,
  color: Str = sheet_ink,
  align: CanvasTextAlign = :left,
  room: F64 = width,
) {
  context.font = "{font} {serif}"
  context.fill_style = color
  context.text_align = align
  context.fill_text(text, x, y, max_width: room)
}

fn rule(context: Pen, y: F64, thickness: F64, color: Str) {
  context.fill_style = color
  context.fill_rect(margin, y, width - 2.0 * margin, thickness)
}

fn draw_heading(context: Pen, style: Style) {
  write(context, words.title(style), margin, 170.0, "italic 600 84px", room: 1400.0)
  write(context, "The Braid Portrait Salon", width - margin, 128.0, "italic 34px", align: :right)
  settings = "Curl {words.curl(style.curl)} · Gravity {words.gravity(style.gravity)}"
  write(context, settings, width - margin, 172.0, "28px", align: :right)
  rule(context, 205.0, 2.0, sheet_ink)
}

// The three views share one scale, so that heights can be read straight across.
fn draw_views(context: Pen, style: Style, poses: [Pose], finish: Finish, profile: Profile) {
  bounds = Bounds.around(poses)
  fitted = bounds.fit(view_width - 20.0, views_height)
  bottom = views_top + views_height

  // A mannequin that's shown whole stands on the bottom line. Longer hair gets a taller stand.
  floor = min(mannequin.foot, bounds.bottom)
  standing = bottom + floor * fitted.scale
  level = max(views_top + fitted.origin.y, standing)
  for (name, height) in guides {
    y = level - height * fitted.scale
    rule(context, y, 1.5, "#cdbfa6")
    write(context, name, margin, y - 8.0, "italic 22px", color: pencil)
  }

  colors = Palette(style.dye, style.complexion, finish)
  for i, side in [Side.front, profile, Side.back] {
    middle = margin + view_width * (F64(i) + 0.5)
    context.save()
    context.begin_path()
    context.rect(0, 0, width, bottom)
    context.clip()
    picture = portrait.marks(style.hair, poses, Camera(side.turn), colors, floor: floor)
    pen.paint(context, picture, Framing { origin: dot(middle, level), scale: fitted.scale })
    context.restore()
    write(context, side.caption, middle, bottom + 52.0, "italic 36px", align: :center)
  }

  rule(context, bottom, 3.0, sheet_ink)
}

// A small chart of the scalp shows which section is which.
fn draw_key(context: Pen, hair: Hair) {
  (corner, scale, ground) = (dot(margin - 34.0, notes_top - 76.0), 1.35, "#e6dcc6")
  partings: List<List<Dot>> = chart_layout.partings(hair).map(((from, to)) => [from, to])
  chart: List<Mark> = [:polygons(chart_layout.cells, ground), :lines(partings, pencil, 1.5)]
  pen.paint(context, chart, Framing { origin: corner, scale })

  // A parting that comes too near a letter stops at its rim, and is too pale to be misread.
  context.stroke_style = ground
  context.line_join = :round
  for letter in sheet_key.letters(hair) {
    (text, size) = (words.letter(letter.section), letter.size * scale)
    at = corner + letter.at * scale + dot(0.0, 0.34 * size)
    context.font = "600 {size}px {serif}"
    context.text_align = :center
    context.line_width = 0.25 * size
    context.stroke_text(text, at.x, at.y)
    write(context, text, at.x, at.y, "600 {size}px", align: :center)
  }

  caption = corner + dot(130.0, 256.0) * scale
  write(context, "forehead", caption.x, caption.y, "italic 20px", color: pencil, align: :center)
}

// The blocks go four to a row, and a row is as tall as its longest.
fn notes_height(blocks: [List<Line>]) -> F64 {
  blocks.chunks(4).list().sum(row => {
    F64(row.map(block => block.size).max() else 0) * line_height + 36.0
  })
}

fn draw_notes(context: Pen, blocks: [List<Line>]) {
  claim every block in blocks { draw_block(lines: block) called }

  for index, block in blocks {
    column = index % 4
    left = margin + key_width + F64(column) * column_width
    draw_block(context, block, left, notes_top + notes_height(blocks[..index - column]))
  }
}

fn draw_block(context: Pen, lines: [Line], left: F64, top: F64) {
  claim every line in lines { write(text: line.text) called }

  for number, line in lines {
    font = if line.voice == :heading { "600 27px" } else { "23px" }
    color = if line.voice == :warning { "#a23a26" } else { sheet_ink }
    y = top + F64(number) * line_height
    write(context, line.text, left, y, font, color: color, room: column_width - 16.0)
  }
}
