// A small town for tests to build on.
import random { Rng }
import shading { vec2 }
import ../rules/timing { hour, minute }
import ./council { Council }
import ./dispatcher
import ./dog { Dog }
import ./grid { Plot, Tile }
import ./opening
import ./town { Town }
import ./world { World }

pub fn at(hours: Int, minutes: Int, seconds: Int = 0) -> Int {
  hours * hour + minutes * minute + seconds * minute / 60
}

pub fn tile(x: Int, y: Int) -> Tile { Tile { x, y } }

pub fn plot(left: Int, top: Int, width: Int, height: Int) -> Plot {
  Plot { left, top, width, height }
}

// Runs the town without the inspector, who is slow and objects to tampering.
pub fn run_for(edit town: Town, ticks: Int) {
  for _ in 0..ticks { dispatcher.step(edit town) }
}

// One plant, whose gate at (3, 5) is on a street that runs east to (16, 5).
pub fn one_street() -> Town {
  var town = Town.new(0)
  town.pave(tile(1, 5).path_to(tile(16, 5)))
  town.build_plant(plot(1, 1, 4, 4)) catch e { panic("{e.reason}") }
  town
}

// The opening town, with four slabs to pour.
pub fn busy_town() -> Town {
  var town = opening.new_town(0)
  for outline in [plot(7, 8, 5, 4), plot(15, 12, 4, 4), plot(24, 9, 4, 5), plot(8, 17, 4, 4)] {
    _ = town.outline_slab(outline, false) catch e { panic("{e.reason}") }
  }

  town
}

// Outlines a slab of up to 5 × 5 tiles beside a road, unless no room is found for one.
pub fn outline_anywhere(edit town: Town, edit rng: Rng) -> Int? {
  for _ in 0..200 {
    outline = plot(rng.below(34), rng.below(22), 2 + rng.below(4), 2 + rng.below(4))
    if not outline.border().any(beside => town.land.has_road(beside)) { continue }
    return town.outline_slab(outline, true) catch _ { continue }
  }

  none
}

// A world round a town, with no council, and the dog far away.
pub fn world_of(take town: Town) -> World {
  World {
    town,
    council: Council { ..Council.new(0), is_active: false },
    dog: Dog.new(vec2(34, 22)),
    rng: random.new(1),
  }
}

// The opening world at 10:00, with the council dismissed.
pub fn quiet_world() -> World {
  var world = World.new(1)
  world.council.is_active = false
  world
}

pub fn quiet_morning() -> Town { quiet_world().town }

// The opening town at 14:00, where the council was dismissed at 10:00.
pub fn quiet_afternoon() -> Town {
  var world = quiet_world()
  world.run(F32(4 * hour))
  world.town
}
