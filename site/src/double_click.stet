// No step in the game can be taken back, and the first half of a double click may put any button
// under the pointer. So the second half is dropped before it reaches one, even in a dialog.
import browser { window }

// The halves of a double click may be this far apart.
pub const double_click_time = 500ms

// They're at one spot if they're within this many pixels.
const mouse_slip = 10.0
const finger_slip = 24.0

// These take every click, however quick, since nothing in them takes a step.
const browsing = ".theater, #sidebar, #sound, table"

// Presses are followed by their pointer events, since one on a disabled button has no click.
var releases: List<PointerEvent> = []
var is_second_half = false

pub fn begin_press(press: PointerEvent) {
  slip = if press.touch or press.pen { finger_slip } else { mouse_slip }
  @releases.retain(release => press.time_stamp - release.time_stamp <= F64(double_click_time.ms()))
  @is_second_half = @releases.any(release => {
    (press.client_x - release.client_x).hypot(press.client_y - release.client_y) <= slip
  })
}

pub fn end_press(release: PointerEvent) { @releases.push(release) }

pub fn drop_second_halves() {
  window.on_click(click => {
    is_by_key = click.detail == 0
    if @is_second_half and not is_by_key and click.target_element?.closest(browsing) is none {
      click.stop_propagation()
      click.prevent_default()
    }
  }, capture: true)
}
