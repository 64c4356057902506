// The canvas, and the loop that keeps it drawn.
import browser
import ../scene/paint { Pen, at }
import ../scene/street
import ../scene/teller

fn animate(canvas: HTMLCanvasElement) {
  pen = canvas.get_context("2d") else return
  loop {
    now = await Window.next_frame()
    width = fit(canvas, pen) else continue
    street.draw(pen, width, 0.0)
    at(pen, width / 2.0, 474.0, 1.0, () => teller.draw(pen, 0.0, now / 1000.0))
  }
}

// Gives the canvas a pixel for each of the screen's, and returns the picture's width in its own
// units. That's none while the canvas has no size.
fn fit(canvas: HTMLCanvasElement, pen: Pen) -> F64? {
  density = min(window.device_pixel_ratio, 2.0)
  across = (F64(canvas.client_width) * density).to_int_clamped(0, 8192)
  down = (F64(canvas.client_height) * density).to_int_clamped(0, 8192)
  if across == 0 or down == 0 { return none }
  if canvas.width != across or canvas.height != down {
    canvas.width = across
    canvas.height = down
  }

  scale = F64(down) / street.height
  pen.set_transform(scale, 0, 0, scale, 0, 0)
  pen.line_cap = :round
  pen.line_join = :round
  F64(across) / scale
}

pub view Theater() {
  <div class="theater">
    <canvas role="img" aria-label="A street corner" on.mount={await animate(element)}></canvas>
  </div>
}
