import ./timing { minute }

// Trucks 1 and 2 load at ticks 0 and 40, for a slab of 12 units.
fn two_trips() -> List<Trip> {
  [
    Trip { slab: 0, plant: 0, truck: 1, units: 8, load_at: 0, pour_at: 60, free_at: 200 },
    Trip { slab: 0, plant: 0, truck: 2, units: 4, load_at: 40, pour_at: 110, free_at: 240 },
  ]
}

fn first_load_mixed() -> Works {
  var works = Works.new(0)
  works.add_slab(0, 12)
  expect works.book(0, two_trips())
  expect works.mix(0)
  works
}

fn wait(edit works: Works, ticks: Int) {
  for _ in 0..ticks { works.tick() }
}

fn totals(works: Works) -> (Int, Int, Int, Int) {
  (works.mixed, works.carried(), works.placed(), works.returned)
}

test "a chain is booked whole, and only for the slab's exact volume" {
  for volume in [11, 12, 13] {
    var works = Works.new(0)
    works.add_slab(0, volume)
    expect works.book(0, two_trips()) == (volume == 12)
    expect works.diary.trips.size == (if volume == 12 { 2 } else { 0 })
  }
}

test "a chain that needs one truck in two places isn't booked" {
  var works = Works.new(0)
  works.add_slab(0, 12)
  expect not works.book(0, two_trips().map(trip => Trip { ..trip, truck: 1 }))
  expect works.diary.trips.is_empty()
}

test "a chain whose trips take no time isn't booked" {
  var works = Works.new(0)
  works.add_slab(0, 16)
  chain = [0, 1].map(plant => Trip {
    slab: 0,
    plant,
    truck: 1,
    units: 8,
    load_at: 1,
    pour_at: 0,
    free_at: 1,
  })

  expect not works.book(0, chain)
}

test "a trip can't be slipped into a chain if it's past its loading time, or has already set off" {
  var works = Works.new(0)
  works.add_slab(0, 12)
  extra = Trip { slab: 0, plant: 0, truck: 3, units: 8, load_at: 80, pour_at: 140, free_at: 280 }
  expect not works.book(0, two_trips() + [Trip { ..extra, is_under_way: true }])
  expect not works.book(0, two_trips() + [Trip { ..extra, load_at: -20, pour_at: 40 }])
  expect works.book(0, two_trips())
}

test "a load is mixed only at its booked time" {
  var works = first_load_mixed()
  expect not works.mix(0) and not works.mix(1)
  wait(edit works, 40)
  expect works.mix(1)
  expect totals(works) == (12, 12, 0, 0)
}

test "a pour can't start once a later trip has lost its booking" {
  var works = first_load_mixed()
  works.cancel(0)
  expect works.shortfall(0) == 4 and not works.pour(1)
  expect works.book(0, two_trips()[1..])
  expect works.pour(1)
}

test "a pour can't start once a loading time has been missed" {
  var works = first_load_mixed()
  wait(edit works, 41)
  expect not works.pour(1)
}

test "a pour that has started goes on without its bookings" {
  var works = first_load_mixed()
  expect works.pour(1)
  works.cancel(0)
  expect works.pour(1)
}

test "what expires in the drum is returned" {
  var works = first_load_mixed()
  for _ in 0..3 { expect works.pour(1) }
  wait(edit works, 60 * minute + 1)
  expect not works.pour(1) and works.units_on_the_way(0) == 0
  expect totals(works) == (8, 5, 3, 0)
  works.wash_out(1)
  expect totals(works) == (8, 0, 3, 5)
}

test "a slab that's broken up takes no more, and its concrete still counts as placed" {
  var works = first_load_mixed()
  expect works.pour(1)
  works.break_up(0)
  expect not works.pour(1) and works.diary.trips.size == 1
  expect totals(works) == (8, 7, 1, 0)
}
