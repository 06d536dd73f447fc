// The page's state: the world, how fast it runs, and what the pointer is doing to it.
import extra/gestures { Motion, Pointers }
import widgets/toasts
import ../town/dispatcher
import ../rules/timing { minute }
import ../town/report
import ../town/schedule
import ../town/tools { Stroke, Tool }
import ../town/world { World, ticks_a_second }
import ./lens { Lens }

pub table Speed | label: Str | factor: F64 {
  paused        | "Pause"    | 0.0
  normal        | "Play"     | 1.0
  fast          | "Fast"     | 4.0
}

pub var world = World.new(Random.below(1_000_000))
pub var speed = Speed.normal
pub var lens = Lens.new()
pub var tool = Tool.look

// What the tool would do if the pointer were let go, or tapped where it is.
pub var stroke: Stroke? = none

// These aren't live, since they would then be worked out on every frame and not once a minute.
pub var pours = report.pours_in(@world.town)
pub var board = schedule.rows_in(@world.town)

// The slab whose record is open.
pub var chosen_slab: Int? = none

var pointers = Pointers.new()
var is_dragging_tool = false

pub fn pass_time(seconds: F64) {
  before = @world.town.now() / minute
  @world.run(F32(seconds * ticks_a_second * @speed.factor))
  if @world.town.now() / minute == before { return }

  refresh()
  for news in @world.take_news() {
    toasts.show(news.text, kind: if news.is_good { :success } else { :warning })
  }
}

fn refresh() {
  @pours = report.pours_in(@world.town)
  @board = schedule.rows_in(@world.town)
}

pub fn set_speed(chosen: Speed) { @speed = chosen }

pub fn choose_tool(chosen: Tool) { (@tool, @stroke, @is_dragging_tool) = (chosen, none, false) }

pub fn set_council(is_active: Bool) { @world.council.is_active = is_active }

// ## The view

pub fn resize(width: F64, height: F64) { @lens.resize(width, height) }

pub fn move_view(motion: Motion) { @lens.follow(motion) }

pub fn move_view_by_key(event: KeyEvent) {
  if gestures.key(event, @lens.width, @lens.height) is some(motion) { @lens.follow(motion) }
}

pub fn show_all() { @lens.show_all() }

// Opens a slab's record and zooms in on it, or closes it and zooms out.
pub fn toggle_slab(id: Int) {
  if @chosen_slab == id {
    @chosen_slab = none
    @lens.show_all()
  } else if @world.town.sites.get(id) is some(site) {
    @chosen_slab = id
    @lens.show(site.plot)
  }
}

// ## The pointer

// A second finger, or another button of the mouse, moves the map whatever the tool is.
pub fn press(event: PointerEvent) {
  @pointers.press(event)
  @is_dragging_tool = @tool.is_dragged and @pointers.count() == 1 and event.button == 0
  @stroke = stroke_at(event)
}

pub fn move(event: PointerEvent) {
  motion = @pointers.move(event)
  if @is_dragging_tool {
    if edit @stroke is some(dragged) { dragged.to = @lens.point_under(event.x, event.y) }
  } else if motion is some(gesture) {
    @lens.follow(gesture)
    @stroke = none
  } else {
    @stroke = stroke_at(event)
  }
}

pub fn lift(event: PointerEvent) {
  is_tap = @pointers.lift(event) and event.button == 0
  if (is_tap or @is_dragging_tool) and @stroke is some(finished) { use_tool(finished) }
  (@stroke, @is_dragging_tool) = (none, false)
}

pub fn cancel(event: PointerEvent) {
  @pointers.cancel(event)
  (@stroke, @is_dragging_tool) = (none, false)
}

pub fn leave() {
  if not @is_dragging_tool { @stroke = none }
}

fn stroke_at(event: PointerEvent) -> Stroke {
  at = @lens.point_under(event.x, event.y)
  Stroke { tool: @tool, from: at, to: at }
}

// The dispatcher answers at once, even while the world is paused.
fn use_tool(finished: Stroke) {
  if finished.tool == :look { @chosen_slab = @world.town.site_at(finished.tile()) }
  _ = finished.apply(edit @world) catch refusal { toasts.show(refusal.reason, kind: :warning) }
  dispatcher.review(edit @world.town)
  refresh()
}
