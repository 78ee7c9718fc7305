import browser
import ./picture/camera { Camera, dot }
import ./picture/palette { Palette }
import ./picture/pen
import ./picture/portrait
import ./rules/looks
import ./shape/drape { Air }
import ./shape/route

fn draw(canvas: HTMLCanvasElement, look: Int) {
  context = canvas.get_context("2d") else return
  style = looks.all()[look]
  colors = Palette(style.dye, style.complexion, :painted)
  air = Air { gravity: F64(style.gravity) / 100.0, curl: F64(style.curl) / 100.0 }
  posed = portrait.poses(route.routes(style.hair), air)
  for i, turn in [0.0, 60.0, 160.0] {
    picture = portrait.marks(style.hair, posed, Camera(turn, tilt: 6.0), colors)
    pen.paint(context, picture, dot(190.0 + 370.0 * F64(i), 170.0), 10.5)
  }
}

view Page() {
  for look in [0, 1, 2, 6, 4, 8, 9, 5] {
    <canvas
      width="1120"
      height="500"
      role="img"
      aria-label="Look {look}"
      on.mount={draw(element, look)}
    ></canvas>
  }
}
