import ../rules/diary { Trip }
import ../rules/timing { minute }
import ./forecast
import ./samples { one_street, plot, tile }
import ./survey
import ./town { Refusal }
import ./truck { Job }

// The loads for a slab whose gate is at (10, 5), seven tiles from the plant. They leave four
// minutes apart, so all but the first have to queue.
fn loads_on_the_way(count: Int) -> Town {
  var town = one_street()
  slab = town.outline_slab(plot(10, 6, 2, count), true) catch _ { panic("no room") }
  _ = survey.update(edit town)
  chain = List.filled_by(count, k => Trip {
    slab,
    plant: 0,
    truck: k + 1,
    units: 8,
    load_at: (1 + 4 * k) * minute,
    pour_at: (17 + 4 * k) * minute,
    free_at: 999,
  })

  expect town.works.book(slab, chain)
  town
}

// Only the drivers are at work, so nothing is booked again or forecast.
fn drive_until(edit town: Town, tick: Int) {
  _ = survey.update(edit town)
  while town.now() < tick {
    town.works.tick()
    step(edit town)
  }
}

test "a truck loads, drives, pours, drives back and washes out, each in its own time" {
  var town = loads_on_the_way(2), changes = List<(Int, Job)>()
  for minutes in 0..60 {
    before = town.trucks[0].job
    drive_until(edit town, minutes * minute)
    if town.trucks[0].job != before { changes.push((minutes, town.trucks[0].job)) }
  }

  expect changes == [
    (1, :loading), (10, :delivering), (17, :pouring), (29, :returning), (36, :washing),
    (45, :parked),
  ]
}

test "a truck that comes early queues a tile short of the pump" {
  var town = loads_on_the_way(2)
  drive_until(edit town, 25 * minute)
  expect town.trucks[1].is_held_up and town.trucks[1].is_at(tile(9, 5))
  drive_until(edit town, 60 * minute)
  expect town.slab(1).is_finished() and town.works.returned == 0
}

test "trucks queue at a barrier, and take their loads back when they expire" {
  var town = loads_on_the_way(2)
  town.toggle_closure(tile(8, 5))
  drive_until(edit town, 40 * minute)
  expect town.trucks[0].is_at(tile(7, 5)) and town.trucks[1].is_at(tile(6, 5))
  drive_until(edit town, 90 * minute)
  expect town.works.placed() == 0 and town.works.returned == 16
  expect town.plants[0].returned == 16 and town.sites[1].returned == 16
}

test "a load that expires while it's being poured is stopped partway" {
  var town = loads_on_the_way(3)
  drive_until(edit town, 16 * minute)
  town.toggle_closure(tile(8, 5))
  drive_until(edit town, 58 * minute)
  town.toggle_closure(tile(8, 5))
  _ = survey.update(edit town)
  _ = forecast.update(edit town)
  expected = forecast.chain_for(1, town).map(trip => (trip.pour_at, Int(trip.units)))
  drive_until(edit town, 120 * minute)

  // The second truck is at the pump from minute 61, and its load expires at 65. The third moves up
  // at 66.5, and its load expires at 69.
  expect town.slab(1).bands().map(band => band.units) == [8, 3, 2]
  expect expected == [(61 * minute, 3), (66 * minute + 2, 2)]
  expect town.works.returned == 11
}

test "the forecast knows when a truck that has to queue will pour" {
  var town = loads_on_the_way(2)
  drive_until(edit town, 12 * minute)
  _ = forecast.update(edit town)
  expected = forecast.chain_for(1, town).map(trip => trip.pour_at)
  drive_until(edit town, 60 * minute)
  expect expected == [17 * minute, 30 * minute]
  expect town.slab(1).bands().map(band => band.first.placed_at) == expected
}

test "the forecast knows that a load will queue behind a spare truck that's still to be loaded" {
  var town = one_street()
  town.build_plant(plot(9, 1, 4, 4))
  slab = town.outline_slab(plot(10, 6, 2, 3), true)
  _ = survey.update(edit town)

  // The pump is at (10, 5), seven tiles east of one plant and one west of the other.
  chain = [(1, 6, 1, 11), (0, 1, 13, 29), (1, 7, 18, 28)].map(((plant, truck, load, pour)) => Trip {
    slab,
    plant,
    truck,
    units: 8,
    load_at: load * minute,
    pour_at: pour * minute,
    free_at: 999,
  })

  expect town.works.book(slab, chain)
  drive_until(edit town, 15 * minute)
  forecast.update_slab(slab, edit town)
  expected = forecast.chain_for(slab, town)[1..].map(trip => trip.pour_at)
  drive_until(edit town, 60 * minute)
  expect expected == [28 * minute, 41 * minute]
  expect town.slab(slab).bands()[1..].map(band => band.first.placed_at) == expected
}

test "two trucks that reach a pump at the same tick pour one after the other" {
  var town = one_street()
  town.build_plant(plot(15, 1, 4, 4))
  town.pave(tile(16, 5).path_to(tile(17, 5)))
  slab = town.outline_slab(plot(10, 6, 2, 2), true)
  _ = survey.update(edit town)

  // The pump is at (11, 5), eight tiles east of one plant and six west of the other.
  chain = [(0, 1, minute), (1, 6, 3 * minute)].map(((plant, truck, load_at)) => Trip {
    slab,
    plant,
    truck,
    units: 8,
    load_at,
    pour_at: 18 * minute,
    free_at: 999,
  })

  expect town.works.book(slab, chain)
  drive_until(edit town, 18 * minute)
  expect town.trucks.count(truck => truck.is_at(tile(11, 5))) == 2
  drive_until(edit town, 60 * minute)
  expect town.slab(slab).bands().map(band => (band.first.truck, band.units)) == [(1, 8), (6, 8)]
}

test "a road can't be cleared from under a truck" {
  var town = loads_on_the_way(2)
  drive_until(edit town, 13 * minute)
  expect town.clear(tile(6, 5)) fails Refusal.truck_on_road
  expect town.clear(tile(8, 5)) succeeds
}

test "a pump stays put once concrete is on its way, even if a better road is drawn" {
  var town = loads_on_the_way(2)
  drive_until(edit town, 5 * minute)
  town.toggle_closure(tile(10, 5))
  town.pave([tile(9, 4), tile(10, 4), tile(11, 4)])
  expect survey.update(edit town) == :supply and town.sites[1].gate() == tile(11, 5)
  town.toggle_closure(tile(10, 5))
  expect survey.update(edit town) == :supply and town.sites[1].gate() == tile(11, 5)
}
