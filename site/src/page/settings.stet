// The two settings of a slab's order. They aren't the browser's own selects, whose arrow keys would
// give each order that they pass over, and so send loads back. What's fixed is only marked as
// disabled, so that it keeps the focus when the pour begins.
import widgets/menus { Option, Select }
import ../rules/order { Start }
import ../town/report
import ./game

pub view Settings(id: Int) {
  live given = game.world.town.order_of(id)
  live is_begun = game.world.town.works.slabs.get(id)?.is_begun() == true
  live plants = with_chosen(
    @given.plant,
    [none] + game.world.town.plants.keys().sorted().map(only => some(only)),
  )

  <div class="settings" role="group" aria-label="Order" id="order">
    <label class="start">
      "Start"
      <Select popup_label="Start" aria-disabled={@is_begun}>
        view label() { {report.start_text(@given.start, game.world.town.now())} }
        <Starts id={id} chosen={@given.start} is_begun={@is_begun}/>
      </Select>
    </label>
    <label class="plant">
      "Plant"
      <Select popup_label="Plant" aria-disabled={@is_begun and @given.plant is none}>
        view label() { {report.plant_text(@given.plant)} }
        for only in @plants key only {
          <Option
            selected={only == @given.plant}
            aria-disabled={@is_begun and only is not none and only != @given.plant}
            on.click={game.set_plant(id, only)}
          >
            {report.plant_text(only)}
          </Option>
        }
      </Select>
    </label>
    if @is_begun {
      <small>
        if @given.plant is none {
          "The pour has begun, so its order is fixed."
        } else {
          "The pour has begun, so its start is fixed, and its plant can only change to “Any plant”."
        }
      </small>
    }
  </div>
}

// A quarter hour passes in a few seconds. So the list stays as it was when it was opened, or its
// rows would move under the pointer.
view Starts(id: Int, chosen: Start, is_begun: Bool) {
  var offered =
    [Start.soon, :held] + order.times_after(game.world.town.now()).map(tick => Start.at(tick))
  live now = game.world.town.now() / order.quarter_hour * order.quarter_hour

  for start in with_chosen(chosen, @offered) key start {
    is_past = start is :at(tick) and tick <= @now
    <Option
      selected={start == chosen}
      aria-disabled={(is_begun or is_past) and start != chosen}
      on.click={game.set_start(id, start)}
    >
      {report.start_text(start, @now)}
    </Option>
  }
}

// What's chosen stays in its list, even once its time has passed or its plant has been cleared.
fn with_chosen<T: Equal + Copy>(chosen: T, offered: [T]) -> List<T> {
  if offered.has(chosen) { offered } else { [chosen] + offered }
}
