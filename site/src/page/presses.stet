// Where controls have just been pressed. One that goes at once leaves the map under the pointer,
// and the second half of a double click wasn't meant for that.
import browser
import page { Rect }

// In milliseconds. The second click counts from when it was made, since a busy page hears it late.
const double_click_time = 500.0

data Press { place: Rect, at: F64 }

var recent: List<Press> = []

// This hears each click before its control does, while that's still there to be measured.
pub fn watch() { document.on_click(event => note(event), capture: true) }

fn note(event: MouseEvent) {
  button = event.target?.as<browser.Element>()?.closest("button") else return

  // "Undo clear" takes its frame with it.
  box = (button.closest(".undo") else button).get_bounding_client_rect()
  place = Rect { x: box.x, y: box.y, width: box.width, height: box.height }
  now = window.performance.now()
  @recent.retain(press => now < press.at + double_click_time)
  @recent.push(Press { place, at: now })
}

fn Press.covers(self, event: PointerEvent) -> Bool {
  event.time_stamp < @at + double_click_time
    and @place.x <= event.client_x <= @place.x + @place.width
    and @place.y <= event.client_y <= @place.y + @place.height
}

// Whether a pointer has gone down where a control was just pressed.
pub fn is_stray(event: PointerEvent) -> Bool { @recent.any(press => press.covers(event)) }

// The same for a click on a control, which has itself been noted.
pub fn is_second_click(event: PointerEvent) -> Bool {
  @recent.any(press => press.covers(event) and press.at < event.time_stamp)
}
