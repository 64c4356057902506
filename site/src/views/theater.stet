// The canvas, and the loop that keeps it drawn.
import browser
import ../double_click
import ../game
import ../scene/paint { Pen }
import ../scene/picture
import ../scene/shot { Shot }
import ../scene/street

var is_over_someone = false

fn animate(canvas: HTMLCanvasElement) {
  pen = canvas.get_context("2d") else return
  var last_frame = await Window.next_frame()
  loop {
    if fit(canvas, pen) is some(width) { picture.draw(pen, shot_at(width)) }

    // A hidden tab gets no frames, so a long gap counts as a short one.
    now = await Window.next_frame()
    game.animate(min(now - last_frame, 250.0) / 1000.0, wants_less_motion())
    last_frame = now
  }
}

fn wants_less_motion() -> Bool { Window.matches_media("(prefers-reduced-motion: reduce)") }

fn shot_at(width: F64) -> Shot {
  Shot {
    corner: game.corner,
    folk: game.folk,
    coming_back: game.coming_back,
    stage: game.staging,
    latest: game.latest,
    forecast: game.forecast,
    selected: game.selected,
    width,
    is_still: wants_less_motion(),
  }
}

// Gives the canvas a pixel for each of the screen's, and returns the picture's width in its own
// units. That's none while the canvas has no size.
fn fit(canvas: HTMLCanvasElement, pen: Pen) -> F64? {
  density = min(window.device_pixel_ratio, 2.0)
  across = (F64(canvas.client_width) * density).to_int_clamped(0, 8192)
  down = (F64(canvas.client_height) * density).to_int_clamped(0, 8192)
  if across == 0 or down == 0 { return none }
  if canvas.width != across or canvas.height != down {
    canvas.width = across
    canvas.height = down
  }

  scale = F64(down) / street.height
  pen.set_transform(scale, 0, 0, scale, 0, 0)
  pen.line_cap = :round
  pen.line_join = :round
  F64(across) / scale
}

fn listener_under(event: PointerEvent) -> Int? {
  scale = street.height / event.height
  picture.listener_at(shot_at(event.width * scale), event.x * scale, event.y * scale)
}

action tap(id: Int?) {
  restart if running

  game.select(id)

  // On a phone, the listener's card is further down the page.
  await next_draw()
  if id is not none { Window.scroll_into_view("sidebar") }
}

// Tapping the picture is a shortcut. The sidebar's list does the same job for a keyboard.
pub view Theater() {
  <div
    class="theater {double_click.let_off}"
    class.tappable={@is_over_someone}
    role="presentation"
    on.pointermove={@is_over_someone = listener_under(event) is not none}
    on.click={tap(listener_under(event))}
  >
    <canvas
      role="img"
      aria-label="The street. Everyone in it is also listed under The crowd."
      on.mount={await animate(element)}
    ></canvas>
  </div>
}
