// Where the pointer has just clicked or tapped. The first half of a double click can put a slider
// under the second. Browsers don't count clicks for a pointer's events, or for every finger.
import browser

const double_click_time = 500ms

// In pixels. A finger's second tap lands farther from its first.
const mouse_reach = 8.0
const finger_reach = 30.0

// Its place is only read when it's needed, since that takes a test to Chromium.
var latest: MouseEvent? = none

pub fn is_second_click(press: PointerEvent, is_finger: Bool) -> Bool {
  first = @latest else return false
  reach = if is_finger { finger_reach } else { mouse_reach }
  (press.client_x - first.client_x).hypot(press.client_y - first.client_y) <= reach
}

// The window hears these even from a dialog, which can close over a slider.
task listen {
  window.on_pointerup(event => remember(event), capture: true)
  window.on_click(event => remember(event), capture: true)
  window.on_keydown(_ => @latest = none, capture: true)
  await until false
}

action remember(event: MouseEvent) {
  restart if running

  @latest = event

  // The time that it takes to drive the laps again doesn't count.
  await next_draw()
  _ = await Window.next_frame()
  await sleep(double_click_time)
  @latest = none
}
