import ../rules/diary { Trip }
import ../rules/timing { minute }
import ./samples { one_street, plot, tile }
import ./truck { Job }

// Two loads for a slab whose gate is at (10, 5), seven tiles from the plant. They leave four
// minutes apart, so the second has to queue.
fn two_loads() -> Town {
  var town = one_street()
  slab = town.outline_slab(plot(10, 6, 2, 2), true) catch _ { panic("no room") }
  _ = town.survey()
  chain = List.filled_by(2, k => Trip {
    slab,
    plant: 0,
    truck: k + 1,
    units: 8,
    load_at: (1 + 4 * k) * minute,
    pour_at: (17 + 4 * k) * minute,
    free_at: 999,
  })

  expect town.works.book(slab, chain)
  town
}

fn run_to(edit town: Town, minutes: Int) {
  _ = town.survey()
  while town.now() < minutes * minute {
    town.works.tick()
    step(edit town)
  }
}

test "a truck loads, drives, pours, drives back and washes out, each in its own time" {
  var town = two_loads(), changes = List<(Int, Job)>()
  for minutes in 0..60 {
    before = town.trucks[0].job
    run_to(edit town, minutes)
    if town.trucks[0].job != before { changes.push((minutes, town.trucks[0].job)) }
  }

  expect changes == [
    (1, :loading), (10, :delivering), (17, :pouring), (29, :returning), (36, :washing),
    (45, :parked),
  ]
}

test "a truck that comes early queues a tile short of the pump" {
  var town = two_loads()
  run_to(edit town, 25)
  expect town.trucks[1].is_held_up and town.trucks[1].is_at(tile(9, 5))
  run_to(edit town, 60)
  expect town.slab(1).is_finished() and town.works.returned == 0
}

test "trucks queue at a barrier, and take their loads back when they expire" {
  var town = two_loads()
  town.toggle_closure(tile(8, 5))
  run_to(edit town, 40)
  expect town.trucks[0].is_at(tile(7, 5)) and town.trucks[1].is_at(tile(6, 5))
  run_to(edit town, 90)
  expect town.works.placed() == 0 and town.works.returned == 16
  expect town.plants[0].returned == 16 and town.sites[1].returned == 16
}

test "a load that expires while it's being poured is stopped partway" {
  var town = two_loads()
  town.toggle_closure(tile(8, 5))
  run_to(edit town, 54)
  town.toggle_closure(tile(8, 5))
  run_to(edit town, 120)

  // The first truck is at the pump from minute 57, and its load expires at 61. The second moves up
  // at 62.5, and its load expires at 65.
  expect town.slab(1).bands().map(band => band.units) == [3, 2]
  expect town.works.returned == 11
}
