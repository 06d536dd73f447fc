// The page's state: the world, how fast it runs, and what the player is doing to it.
import extra/gestures { Motion, Pointers }
import widgets/toasts
import ../town/dispatcher
import ../rules/order { Start }
import ../rules/timing { minute }
import ../town/board_layout
import ../town/grid { Side, Tile }
import ../town/orders
import ../town/report
import ../town/tools { Stroke, Tool }
import ../town/undo
import ../town/world { World, ticks_a_second }
import ./lens { Clearing, Lens }

pub table Speed | label: Str | factor: F64 {
  paused        | "Pause"    | 0.0
  normal        | "Play"     | 1.0
  fast          | "Fast"     | 4.0
}

pub var world = World.new(Random.below(1_000_000))
pub var speed = Speed.normal
pub var lens = Lens.new()
pub var tool = Tool.look

// What the tool would do if the pointer were let go, or tapped where it is.
pub var stroke: Stroke? = none

// These aren't live, since they would then be worked out on every frame and not once a minute.
pub var cards = report.cards_in(@world.town)
pub var board = board_layout.rows_in(@world.town)

pub live can_undo = undo.is_offered(@world.town)

// The slab whose record is open.
pub var chosen_slab: Int? = none

var pointers = Pointers.new()
var is_dragging_tool = false

// What the keys are doing with the stroke. They're `stretching` it once its start has been set.
type Keying = idle | aiming | stretching

var keying = Keying.idle
var aim = Tile { x: grid.columns / 2, y: grid.rows / 2 }

pub fn pass_time(seconds: F64) {
  before = @world.town.now() / minute
  @world.run(F32(seconds * ticks_a_second * @speed.factor))
  if @world.town.now() / minute == before { return }

  refresh()
  for news in @world.take_news() {
    toasts.show(news.text, kind: if news.is_good { :success } else { :warning })
  }
}

fn refresh() {
  @cards = report.cards_in(@world.town)
  @board = board_layout.rows_in(@world.town)
}

// A pause can come between two minutes, and the cards have to be true of that very tick.
pub fn set_speed(chosen: Speed) {
  @speed = chosen
  refresh()
}

pub fn choose_tool(chosen: Tool) {
  @tool = chosen
  drop_stroke()
}

fn drop_stroke() { (@stroke, @is_dragging_tool, @keying) = (none, false, :idle) }

pub fn set_council(is_active: Bool) { @world.council.is_active = is_active }

// The dispatcher answers at once, even while the world is paused.
fn answer() {
  dispatcher.review(edit @world.town)
  refresh()
}

pub fn undo_clear() {
  _ = undo.bring_back(edit @world.town) catch refusal {
    toasts.show(refusal.reason, kind: :warning)
  }

  refresh()
}

// ## Orders

pub fn hold_new_slabs(is_on: Bool) { @world.town.holds_new_slabs = is_on }

pub fn set_start(slab: Int, start: Start) {
  _ = orders.set_start(slab, start, edit @world.town) catch refusal {
    toasts.show(refusal.reason, kind: :warning)
  }

  answer()
}

pub fn set_plant(slab: Int, only: Int?) {
  _ = orders.set_plant(slab, only, edit @world.town) catch refusal {
    toasts.show(refusal.reason, kind: :warning)
  }

  answer()
}

// ## The view

pub fn resize(width: F64, height: F64, clearing: Clearing) { @lens.resize(width, height, clearing) }

pub fn move_view(motion: Motion) { @lens.follow(motion) }

pub fn show_all() { @lens.show_all() }

// Opens a slab's record and zooms in on it, or closes it and zooms out.
pub fn toggle_slab(id: Int) {
  if @chosen_slab == id {
    @chosen_slab = none
    @lens.show_all()
  } else if @world.town.sites.get(id) is some(site) {
    open_record(id)
    @lens.show(site.plot)
  }
}

// The style sheet has the panel show an order's card too, or the first load under a finished one.
fn open_record(id: Int) {
  @chosen_slab = id
  Window.scroll_into_view(if @world.town.slab(id).is_finished() { "card-{id}" } else { "order" })
}

// ## The keys

// While a tool is held, the arrows aim it and Enter uses it. Other keys move the view.
pub fn press_key(event: KeyEvent) {
  is_for_tool = @tool != :look and not (event.ctrl or event.alt or event.meta)
  if is_for_tool and side_for(event.key) is some(side) {
    event.prevent_default()
    if @aim.beside(side).is_on_map() { @aim = @aim.beside(side) }
    show_aim()
  } else if is_for_tool and event.key is "Enter" | " " {
    event.prevent_default()
    if not event.repeat { press_enter() }
  } else if gestures.key(event, @lens.width, @lens.height) is some(motion) {
    @lens.follow(motion)
  }
}

table side_for(key: Str) -> Side? {
  "ArrowUp"    => :north
  "ArrowDown"  => :south
  "ArrowLeft"  => :west
  "ArrowRight" => :east
  else         => none
}

fn show_aim() {
  at = @aim.center()
  from = if @keying == :stretching and @stroke is some(begun) { begun.from } else { at }
  (@stroke, @is_dragging_tool) = (Stroke { tool: @tool, from, to: at }, false)
  if @keying == :idle { @keying = :aiming }
  @lens.keep_in_view(at)
}

// An aim that isn't showing is only shown, so that nothing is cleared unseen.
fn press_enter() {
  if @keying == :aiming and @tool.is_dragged {
    @keying = :stretching
  } else if @keying != :idle and @stroke is some(finished) {
    use_tool(finished)
    @keying = :aiming
  }

  show_aim()
}

// ## The pointer

// A second finger, or another button of the mouse, moves the map whatever the tool is.
pub fn press(event: PointerEvent) {
  @pointers.press(event)
  @is_dragging_tool = @tool.is_dragged and @pointers.count() == 1 and event.button == 0
  (@stroke, @keying) = (stroke_at(event), :idle)
}

pub fn move(event: PointerEvent) {
  motion = @pointers.move(event)
  @keying = :idle
  if @is_dragging_tool {
    if edit @stroke is some(dragged) { dragged.to = @lens.point_under(event.x, event.y) }
  } else if motion is some(gesture) {
    @lens.follow(gesture)
    @stroke = none
  } else {
    @stroke = stroke_at(event)
  }
}

pub fn lift(event: PointerEvent) {
  is_tap = @pointers.lift(event) and event.button == 0
  if (is_tap or @is_dragging_tool) and @stroke is some(finished) { use_tool(finished) }
  drop_stroke()
}

pub fn cancel(event: PointerEvent) {
  @pointers.cancel(event)
  drop_stroke()
}

pub fn leave() {
  if not @is_dragging_tool { drop_stroke() }
}

fn stroke_at(event: PointerEvent) -> Stroke {
  at = @lens.point_under(event.x, event.y)
  Stroke { tool: @tool, from: at, to: at }
}

fn use_tool(finished: Stroke) {
  if finished.tool == :look {
    if @world.town.site_at(finished.tile()) is some(id) {
      open_record(id)
    } else {
      @chosen_slab = none
    }
  }

  _ = finished.apply(edit @world) catch refusal { toasts.show(refusal.reason, kind: :warning) }
  answer()
}
