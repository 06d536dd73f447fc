// The town and all who live in it, running in real time.
import random { Rng }
import shading { vec2 }
import ../rules/timing { hour, minute }
import ./council { Council }
import ./dispatcher
import ./dog { Dog }
import ./grid { Plot }
import ./land { Cover }
import ./news { Feat, News }
import ./opening
import ./town { Town }

pub const ticks_a_second = 10.0

// `fraction` is how much of the town's present tick has passed, and `closed_road_at` is when the
// player last closed or opened a road.
pub data World {
  town: Town,
  council: Council,
  dog: Dog,
  rng: Rng,
  fraction: F32 = 0,
  closed_road_at: Int = 0,
  news: List<News> = [],
  feats: List<Feat> = [],
}

const opening_time = 10 * hour

// The world opens in the middle of the morning, so that there's something to see at once. The night
// before is really played, and is the same for every seed.
pub fn World.new(seed: Int) -> World {
  var world = World {
    town: opening.new_town(hour),
    council: Council.new(opening_time),
    dog: Dog.new(vec2(6.5, 14.5)),
    rng: random.new(1),
  }

  world.play_the_night()
  world.rng = random.new(seed)
  world
}

// One slab has a bad night, with the plants shut for a while and the dog let loose. Then two more
// are begun.
fn World.play_the_night(edit self) {
  @order(Plot { left: 7, top: 8, width: 6, height: 4 })
  @run_until(2 * hour + 10 * minute)
  @dog = Dog.new(vec2(6.6, 12.6))
  @dog.throw_ball(vec2(9.6, 6.6), @town.now())
  @set_plant_gates(:closed_road)
  @run_until(3 * hour + 10 * minute)
  @set_plant_gates(:road)
  @run_until(7 * hour + 40 * minute)
  @order(Plot { left: 7, top: 17, width: 7, height: 4 })
  @run_until(8 * hour + 10 * minute)
  @order(Plot { left: 15, top: 8, width: 4, height: 7 })
  @run_until(opening_time)
}

fn World.set_plant_gates(edit self, cover: Cover) {
  for gate in @town.plants.map((_, plant) => plant.gate()) { @town.set_cover(gate, cover) }
}

fn World.order(edit self, plot: Plot) {
  _ = @town.outline_slab(plot, false) catch e { panic("a first slab doesn't fit: {e.reason}") }
}

fn World.run_until(edit self, tick: Int) {
  while @town.now() < tick { @step() }
}

fn World.step(edit self) {
  dispatcher.step(edit @town)
  @dog.step(edit @town, edit @rng)
  @council.step(edit @town, edit @rng)
}

pub fn World.run(edit self, ticks: F32) {
  @fraction += ticks
  while @fraction >= 1 {
    @step()
    @gather_news()
    @fraction -= 1
  }
}

fn World.gather_news(edit self) {
  @news.append(news.latest(self))
  for feat in Feat.all {
    if @feats.has(feat) or not feat.is_done(self) { continue }
    @feats.push(feat)
    @news.push(News { text: "Done: {feat.task}.", is_good: true })
  }
}

pub fn World.take_news(edit self) -> List<News> { replace(edit @news, []) }

// The time in ticks, for what moves smoothly.
pub fn World.time(self) -> F64 { F64(@town.now()) + F64(@fraction) }
