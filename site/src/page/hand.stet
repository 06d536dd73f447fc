// The tool that the player holds, which the pointer and the keyboard take turns to work.
import shading { Vec2 }
import ../town/tools { Stroke, Tool }

// The pointer is `dragging` a tool from where it went down. The keys are `aiming` one, and then
// `stretching` its stroke once the start has been set.
pub type Grip = loose | dragging | aiming | stretching

pub var tool = Tool.look
pub var grip = Grip.loose

// What the tool would do if the pointer were let go, or tapped where it is.
pub var stroke: Stroke? = none

pub fn choose_tool(chosen: Tool) {
  @tool = chosen
  drop_stroke()
}

// Starts a stroke at a point.
pub fn point_at(at: Vec2, how: Grip) {
  (@stroke, @grip) = (Stroke { tool: @tool, from: at, to: at }, how)
}

// Moves just the end of the stroke.
pub fn stretch_to(at: Vec2, how: Grip) {
  if edit @stroke is some(begun) { begun.to = at }
  @grip = how
}

pub fn drop_stroke() { (@stroke, @grip) = (none, :loose) }
