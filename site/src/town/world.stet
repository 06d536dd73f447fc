// The town, running in real time.
import random { Rng }
import shading { vec2 }
import ./dog { Dog }
import ../rules/timing { hour, minute }
import ./dispatcher
import ./grid { Plot }
import ./opening
import ./town { Town }

pub const ticks_a_second = 10.0

// `fraction` is how much of the town's present tick has passed.
pub data World { town: Town, dog: Dog, rng: Rng, fraction: F32 = 0 }

// The world opens partway through its first morning, so that there's something to see at once.
pub fn World.new() -> World {
  var world = World {
    town: opening.new_town(7 * hour),
    dog: Dog.new(vec2(16, 10)),
    rng: random.new(1),
  }

  world.order(Plot { left: 8, top: 8, width: 6, height: 5 })
  world.order(Plot { left: 23, top: 17, width: 5, height: 2 })
  world.run(F32(2 * hour))
  world
}

fn World.order(edit self, plot: Plot) {
  _ = @town.outline_slab(plot, false) catch e { panic("a first slab doesn't fit: {e.reason}") }
}

pub fn World.run(edit self, ticks: F32) {
  @fraction += ticks
  while @fraction >= 1 {
    dispatcher.step(edit @town)
    @dog.step(edit @town, edit @rng)
    @fraction -= 1
  }
}

// The time in ticks, for what moves smoothly.
pub fn World.time(self) -> F64 { F64(@town.now()) + F64(@fraction) }
