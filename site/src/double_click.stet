// No step in the game can be taken back, so a press that's doubled by accident mustn't take two.
//
// - The first half of a double click or tap may put any button under the pointer. So the second
//   half is dropped before it reaches one, even in a dialog.
// - The parts that take no step are let off. They're the picture, the side panel, the sound's
//   button and the table of gifts, each of which has the class `let_off`.
// - A key has no spot, so it goes by its button, and is dropped if that has just made a move.
import browser { window }

// The halves of a double click may be this far apart.
const double_click_time = 500ms

// They're at one spot if they're within this many pixels.
const mouse_slip = 10.0
const finger_slip = 24.0

pub const let_off: Literal = "takes-every-click"

var releases: List<PointerEvent> = []
var is_second_half = false

// This holds the whole page. It follows presses by their pointer events, since one on a disabled
// button has no click.
pub view GuardedMain(children: view(), ...main) {
  <main
    on.mount={drop_second_halves()}
    on.pointerdown={begin_press(event)}
    on.pointerup={@releases.push(event)}
    ...
  >
    children()
  </main>
}

fn begin_press(press: PointerEvent) {
  slip = if press.touch or press.pen { finger_slip } else { mouse_slip }
  @releases.retain(release => press.time_stamp - release.time_stamp <= F64(double_click_time.ms()))
  @is_second_half = @releases.any(release => {
    (press.client_x - release.client_x).hypot(press.client_y - release.client_y) <= slip
  })
}

fn drop_second_halves() {
  window.on_click(click => {
    if not @is_second_half or is_by_key(click.detail) { return }
    if click.target_element?.closest(".{let_off}") is not none { return }
    click.stop_propagation()
    click.prevent_default()
  }, capture: true)
}

// Each move's button has one of these, and asks it about every click.
pub helper key_guard() {
  // It refuses only a key's, and only if that comes too soon after the last click that it allowed.
  // It's given just the count, since filling in a whole event makes the browser lay out the page.
  pub fn allows(click_count: Int) -> Bool {
    if is_by_key(click_count) and cool_down.running { return false }
    cool_down()
    true
  }

  action cool_down() {
    restart if running

    await sleep(double_click_time)
  }
}

// The browser reports Enter or Space on a button as a click, whose count is 0.
fn is_by_key(click_count: Int) -> Bool { click_count == 0 }
