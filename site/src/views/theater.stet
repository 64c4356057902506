// The canvas, and the loop that keeps it drawn.
import browser
import ../game
import ../scene/paint { Pen }
import ../scene/picture
import ../scene/shot { Shot }
import ../scene/street

fn animate(canvas: HTMLCanvasElement) {
  pen = canvas.get_context("2d") else return
  var last_frame = await Window.next_frame()
  loop {
    is_still = Window.matches_media("(prefers-reduced-motion: reduce)")
    if fit(canvas, pen) is some(width) {
      picture.draw(pen, Shot {
        corner: game.corner,
        stage: game.staging,
        latest: game.latest,
        forecast: game.forecast,
        width,
        is_still,
      })
    }

    // A hidden tab gets no frames, so a long gap counts as a short one.
    now = await Window.next_frame()
    game.animate(min(now - last_frame, 250.0) / 1000.0, is_still)
    last_frame = now
  }
}

// Gives the canvas a pixel for each of the screen's, and returns the picture's width in its own
// units. That's none while the canvas has no size.
fn fit(canvas: HTMLCanvasElement, pen: Pen) -> F64? {
  density = min(window.device_pixel_ratio, 2.0)
  across = (F64(canvas.client_width) * density).to_int_clamped(0, 8192)
  down = (F64(canvas.client_height) * density).to_int_clamped(0, 8192)
  if across == 0 or down == 0 { return none }
  if canvas.width != across or canvas.height != down {
    canvas.width = across
    canvas.height = down
  }

  scale = F64(down) / street.height
  pen.set_transform(scale, 0, 0, scale, 0, 0)
  pen.line_cap = :round
  pen.line_join = :round
  F64(across) / scale
}

pub view Theater() {
  <div class="theater">
    <canvas role="img" aria-label="A street corner" on.mount={await animate(element)}></canvas>
  </div>
}
