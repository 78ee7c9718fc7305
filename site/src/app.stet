import browser
import ./picture/camera { Camera, dot }
import ./picture/face
import ./picture/mannequin
import ./picture/palette { Palette }
import ./picture/pen

fn draw(canvas: HTMLCanvasElement) {
  context = canvas.get_context("2d") else return
  colors = Palette(:copper, :fair, :painted)
  for i, turn in [0.0, 35.0, 90.0, 180.0] {
    view = Camera(turn, tilt: 5.0)
    picture = mannequin.trunk(view, colors)
      + mannequin.head(view, colors)
      + face.ears(view, colors, are_near: true)
    pen.paint(context, picture, dot(160.0 + 320.0 * F64(i), 150.0), 12.0)
  }
}

view Page() {
  <canvas
    width="1280"
    height="800"
    role="img"
    aria-label="The mannequin"
    on.mount={draw(element)}
  ></canvas>
}
