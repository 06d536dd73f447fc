// The page's state: the world, how fast it runs, and which part of it is being looked at.
import shading { Vec2 }
import extra/gestures { Motion }
import widgets/toasts
import ../rules/order { Start }
import ../rules/timing { minute }
import ../town/board_layout
import ../town/dispatcher
import ../town/orders
import ../town/report
import ../town/tools { Stroke }
import ../town/town { Refusal }
import ../town/undo
import ../town/world { World, ticks_a_second }
import ./lens { Clearing, Lens }

pub table Speed | label: Str | factor: F64 {
  paused        | "Pause"    | 0.0
  normal        | "Play"     | 1.0
  fast          | "Fast"     | 4.0
}

pub var world = World.new(Random.below(1_000_000))
pub var speed = Speed.normal
pub var lens = Lens.new()

// These aren't live, since they would then be worked out on every frame and not once a minute.
pub var cards = report.cards_in(@world.town)
pub var board = board_layout.rows_in(@world.town)

pub live can_undo = undo.is_offered(@world.town)

// The slab whose record is open.
pub var chosen_slab: Int? = none

pub fn pass_time(seconds: F64) {
  before = @world.town.now() / minute
  @world.run(F32(seconds * ticks_a_second * @speed.factor))
  if @world.town.now() / minute == before { return }

  refresh()
  for news in @world.take_news() {
    toasts.show(news.text, kind: if news.is_good { :success } else { :warning })
  }
}

fn refresh() {
  @cards = report.cards_in(@world.town)
  @board = board_layout.rows_in(@world.town)
}

// A pause can come between two minutes, and the cards have to be true of that very tick.
pub fn set_speed(chosen: Speed) {
  @speed = chosen
  refresh()
}

// ## What the player does

pub fn set_council(is_active: Bool) { @world.council.is_active = is_active }

pub fn hold_new_slabs(is_on: Bool) { @world.town.holds_new_slabs = is_on }

pub fn use_tool(finished: Stroke) {
  if finished.tool == :look {
    if @world.town.site_at(finished.tile()) is some(id) {
      open_record(id)
    } else {
      @chosen_slab = none
    }
  }

  attempt((edit changed) => finished.apply(edit changed))
  answer()
}

pub fn set_start(slab: Int, start: Start) {
  attempt((edit changed) => orders.set_start(slab, start, edit changed.town))
  answer()
}

pub fn set_plant(slab: Int, only: Int?) {
  attempt((edit changed) => orders.set_plant(slab, only, edit changed.town))
  answer()
}

// An undo isn't answered, since it leaves the pours booked just as they should be.
pub fn undo_clear() {
  attempt((edit changed) => undo.bring_back(edit changed.town))
  refresh()
}

// If the change is refused, the player is told why.
fn attempt(change: fn(edit World) fails Refusal) {
  _ = change(edit @world) catch refusal { toasts.show(refusal.reason, kind: :warning) }
}

// The dispatcher answers at once, even while the world is paused.
fn answer() {
  dispatcher.review(edit @world.town)
  refresh()
}

// ## The view

pub fn resize(width: F64, height: F64, clearing: Clearing) { @lens.resize(width, height, clearing) }

pub fn move_view(motion: Motion) { @lens.follow(motion) }

pub fn show_all() { @lens.show_all() }

pub fn keep_in_view(point: Vec2) { @lens.keep_in_view(point) }

// Opens a slab's record and zooms in on it, or closes it and zooms out.
pub fn toggle_slab(id: Int) {
  if @chosen_slab == id {
    @chosen_slab = none
    @lens.show_all()
  } else if @world.town.sites.get(id) is some(site) {
    open_record(id)
    @lens.show(site.plot)
  }
}

// The style sheet has the panel show an order's card too, or the first load under a finished one.
fn open_record(id: Int) {
  @chosen_slab = id
  Window.scroll_into_view(if @world.town.slab(id).is_finished() { "card-{id}" } else { "order" })
}
