// The mouse and fingers on the map.
import shading { Vec2 }
import extra/gestures { Pointers }
import ./game
import ./hand

var pointers = Pointers.new()

// A second finger, or another button of the mouse, moves the map whatever the tool is.
pub fn press(event: PointerEvent) {
  @pointers.press(event)
  is_dragging = hand.tool.is_dragged and @pointers.count() == 1 and event.button == 0
  hand.point_at(place_of(event), if is_dragging { :dragging } else { :loose })
}

pub fn move(event: PointerEvent) {
  motion = @pointers.move(event)
  if hand.grip == :dragging {
    hand.stretch_to(place_of(event), :dragging)
  } else if motion is some(gesture) {
    game.move_view(gesture)
    hand.drop_stroke()
  } else {
    hand.point_at(place_of(event), :loose)
  }
}

pub fn lift(event: PointerEvent) {
  is_tap = @pointers.lift(event) and event.button == 0
  if (is_tap or hand.grip == :dragging) and hand.stroke is some(finished) {
    game.use_tool(finished)
  }

  hand.drop_stroke()
}

pub fn cancel(event: PointerEvent) {
  @pointers.cancel(event)
  hand.drop_stroke()
}

pub fn leave() {
  if hand.grip != :dragging { hand.drop_stroke() }
}

fn place_of(event: PointerEvent) -> Vec2 { game.lens.point_under(event.x, event.y) }
