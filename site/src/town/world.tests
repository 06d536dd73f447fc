import ../rules/timing { day }
import ./orders
import ./samples { plot, tile }
import ./tools { Stroke }

test "the world opens on one scarred slab, and two that are being poured" {
  town = World.new(1).town
  expect town.slab(1).is_cured(town.now()) and town.slab(1).seams() == 1
  expect town.sites[1].prints.size > 10
  expect town.slab(2).is_begun()
    and town.slab(3).is_begun()
    and town.is_running(2)
    and town.is_running(3)
}

type Seed = Int where 0 <= it < 12

test "left alone for a week, the town is seldom idle and doesn't fill up" (seed: Seed) {
  set_time_limit(3m)
  var world = World.new(seed), idle = 0, dug = 0
  for _ in 0..7 * day {
    world.step()
    if world.town.works.loads.is_empty() { idle += 1 }
    if world.town.roadworks is not none { dug += 1 }
    expect world.town.sites.count((_, site) => site.retired_at is none) <= 8
      and world.town.sites.size <= 9
  }

  expect idle < 7 * day / 10 and dug > day / 2
  expect world.town.next_site > 40
}

test "the council never breaks up a player's slab, and does nothing once it's dismissed" {
  var world = World.new(1)
  own = world.town.outline_slab(plot(6, 13, 3, 3), true)
  world.run_until(4 * day)
  expect world.town.slab(own).is_finished()

  world.council.is_active = false
  sites = world.town.sites.filter((_, site) => site.retired_at is none).keys()
  world.run_until(5 * day)
  expect world.town.sites.keys() == sites and world.town.land.tiles_with(:closed_road).is_empty()
}

test "the council goes on ordering slabs, however many of its own are held" {
  var world = World.new(1)
  while world.town.now() < 2 * day {
    id = world.town.next_site
    world.step()
    if world.town.sites.has(id) { orders.set_start(id, :held, edit world.town) }
  }

  expect world.town.sites.count((_, site) => site.holdup == :held) > 8
}

test "the council goes on ordering slabs while others wait for their set times" {
  var world = World.new(1)
  for outline in [plot(17, 3, 3, 4), plot(23, 13, 4, 3), plot(24, 8, 4, 4)] {
    orders.set_start(world.town.outline_slab(outline, true), :at(day), edit world.town)
  }

  world.run_until(12 * hour)
  expect world.town.sites.count((_, site) => not site.is_players) > 3
}

test "roadworks can't be opened or cleared, and end by themselves" {
  var world = World.new(1)
  world.town.start_roadworks(tile(14, 4), 11 * hour)
  expect world.town.toggle_closure(tile(14, 4)) fails town.Refusal.roadworks
  expect world.town.clear(tile(14, 4)) fails town.Refusal.roadworks
  world.run_until(11 * hour - 1)
  expect not world.town.land.is_open(tile(14, 4))
  world.step()
  expect world.town.land.is_open(tile(14, 4))
}

// Sums up every trip that's in the diary at each minute, and every unit that's placed.
fn fingerprint_of_two_days(seed: Int, is_clearing: Bool = false) -> Int {
  var world = World.new(seed), sum = 0
  for outline in [plot(17, 3, 3, 4), plot(23, 13, 4, 3), plot(6, 13, 8, 3), plot(24, 8, 4, 4)] {
    _ = world.town.outline_slab(outline, true) catch e { panic("{e.reason}") }
  }

  for _ in 0..2 * day / minute {
    world.run_until(world.town.now() + minute)
    if is_clearing and world.town.now() % (97 * minute) == 0 { clear_a_pour(edit world) }
    trips = world.town.works.diary.trips.values()
    booked =
      trips.sum(trip => trip.slab * trip.truck * (trip.load_at + trip.pour_at + trip.free_at))
    sum = (sum * 31 + booked + world.town.works.placed()) % 1_000_000_007
  }

  sum
}

fn clear_a_pour(edit world: World) {
  id = world.town.sites.keys().first_where(each_id => world.town.is_running(each_id)) else return
  at = world.town.sites[id].plot.center()
  Stroke { tool: :clear, from: at, to: at }.apply(edit world)
  dispatcher.review(edit world.town)
}

// These pin which truck is booked for which slab, and when, in three towns where no order is given.
// They don't say that it's well chosen. Any change to how pours are booked, or to what the council
// does, will alter them.
test "two days of slabs and roadworks are booked and poured to a pinned fingerprint" {
  set_time_limit(3m)
  expect [1, 2, 3].map(seed => fingerprint_of_two_days(seed)) == [251712516, 542676323, 356680330]
}

// These pin the same, where a running pour is cleared every 97 minutes and never brought back. So
// they also pin when its trucks are freed, and who gets them.
test "two days in which running pours are cleared are booked and poured to a pinned fingerprint" {
  set_time_limit(3m)
  expect [1, 2, 3].map(seed => fingerprint_of_two_days(seed, is_clearing: true))
    == [768646429, 902585724, 502718287]
}
