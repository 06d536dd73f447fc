// The keys that the map takes while it has the focus. The shortcuts are in controls.stet.
import extra/gestures
import ../town/grid { Side, Tile }
import ./game
import ./hand

var aim = Tile { x: grid.columns / 2, y: grid.rows / 2 }

// While a tool is held, the arrows aim it and Enter uses it. Other keys move the view.
pub fn press(event: KeyEvent) {
  is_for_tool = hand.tool != :look and not (event.ctrl or event.alt or event.meta)
  if is_for_tool and side_for(event.key) is some(side) {
    event.prevent_default()
    if @aim.beside(side).is_on_map() { @aim = @aim.beside(side) }
    show_aim(is_stretching: hand.grip == :stretching)
  } else if is_for_tool and event.key is "Enter" | " " {
    event.prevent_default()
    if not event.repeat { press_enter() }
  } else if gestures.key(event, game.lens.width, game.lens.height) is some(motion) {
    game.move_view(motion)
  }
}

table side_for(key: Str) -> Side? {
  "ArrowUp"    => :north
  "ArrowDown"  => :south
  "ArrowLeft"  => :west
  "ArrowRight" => :east
  else         => none
}

// An aim that isn't showing is only shown, so that nothing is cleared unseen.
fn press_enter() {
  if hand.grip == :aiming and hand.tool.is_dragged { return show_aim(is_stretching: true) }
  if hand.grip is :aiming | :stretching and hand.stroke is some(finished) {
    game.use_tool(finished)
  }

  show_aim()
}

fn show_aim(is_stretching: Bool = false) {
  at = @aim.center()
  if is_stretching { hand.stretch_to(at, :stretching) } else { hand.point_at(at, :aiming) }
  game.keep_in_view(at)
}
