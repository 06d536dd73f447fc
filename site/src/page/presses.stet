// Where controls have just been pressed. One that goes at once leaves the map under the pointer,
// and the second half of a double click wasn't meant for that.
import browser
import page { Rect }

// In milliseconds.
const double_click_time = 500.0

// An event is made at its time stamp, and heard later. On a busy page, a press may not be heard
// until after the next event has been made.
data Press { place: Rect, heard_at: F64 }

var recent: List<Press> = []

// This hears each click before its control does, while that's still there to be measured.
pub fn watch() { document.on_click(event => note(event), capture: true) }

fn note(event: MouseEvent) {
  button = event.target?.as<browser.Element>()?.closest("button") else return

  // "Undo clear" takes its frame with it.
  box = (button.closest(".undo") else button).get_bounding_client_rect()
  place = Rect { x: box.x, y: box.y, width: box.width, height: box.height }
  now = window.performance.now()
  @recent.retain(press => now < press.heard_at + double_click_time)
  @recent.push(Press { place, heard_at: now })
}

// The presses in an event's place whose half second wasn't up when it was made.
fn presses_under(event: PointerEvent) -> List<Press> {
  @recent.filter(
    press => event.time_stamp < press.heard_at + double_click_time
      and press.place.x <= event.client_x <= press.place.x + press.place.width
      and press.place.y <= event.client_y <= press.place.y + press.place.height
  )
}

// For the map, where a pointer has gone down. That's never noted, so any press under it is another.
pub fn is_stray(event: PointerEvent) -> Bool { not presses_under(event).is_empty() }

// For a button, which has been clicked. That click has been noted already, so it's among the
// presses under itself, and has to be left out.
pub fn is_second_click(click: PointerEvent) -> Bool {
  presses_under(click).any(press => not press.could_be(click))
}

// A click can't be heard before it's made.
fn Press.could_be(self, click: PointerEvent) -> Bool { @heard_at >= click.time_stamp }
