// A mixer truck, and how it gets from tile to tile.
import ../rules/timing { ticks_per_tile }
import ./grid { Tile }
import ./route { Route }

pub type Job = parked | loading | delivering | pouring | returning | washing

// A truck on the road is `progress` ticks of the way from `tile` to `next`, and came from `behind`.
// It began its job at the tick `since`. `gives_way_to` is the trip of an older load that's to pour
// before it.
pub data Truck {
  number: Int,
  plant: Int,
  stall: Int,
  job: Job = :parked,
  since: Int = 0,
  behind: Tile,
  tile: Tile,
  next: Tile,
  progress: Int = 0,
  is_held_up: Bool = false,
  gives_way_to: Int? = none,
}

pub fn Truck.begin(edit self, job: Job, now: Int) {
  (@job, @since, @is_held_up) = (job, now, false)
}

pub fn Truck.is_on_road(self) -> Bool { @job is :delivering | :pouring | :returning }

pub fn Truck.is_at(self, tile: Tile) -> Bool { @progress == 0 and @tile == tile }

// Moves on by one tick. `way_on` is the tile that it may enter next, if there's one.
pub fn Truck.drive(edit self, way_on: Tile?) {
  @is_held_up = @progress == 0 and way_on is none
  if @progress == 0 { @next = way_on else return }
  @progress += 1
  if @progress == ticks_per_tile { (@behind, @tile, @progress) = (@tile, @next, 0) }
}

// How long the rest of a route takes, or none if it's closed.
pub fn Truck.ticks_along(self, route: Route) -> Int? {
  to_next = if @progress == 0 { 0 } else { ticks_per_tile - @progress }
  to_next + (try route.steps_from(@next)) * ticks_per_tile
}
