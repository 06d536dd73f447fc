import ./order { Start }
import ./timing { minute }

// Trucks 1 and 2 load at ticks 0 and 40, for a slab of 12 units.
fn two_trips() -> List<Trip> {
  [
    Trip { slab: 0, plant: 0, truck: 1, units: 8, load_at: 0, pour_at: 60, free_at: 200 },
    Trip { slab: 0, plant: 0, truck: 2, units: 4, load_at: 40, pour_at: 110, free_at: 240 },
  ]
}

// Plant 0 has trucks 1 to 3, and plant 1 has truck 6.
fn with_slab(volume: Size) -> Works {
  var works = Works.new(0)
  for (truck, plant) in [(1, 0), (2, 0), (3, 0), (6, 1)] { works.add_truck(truck, plant) }
  works.add_slab(0, volume)
  works
}

fn first_load_mixed() -> Works {
  var works = with_slab(12)
  expect works.book(0, two_trips())
  expect works.mix(0)
  works
}

fn wait(edit works: Works, ticks: Int) {
  for _ in 0..ticks { works.tick() }
}

fn totals(works: Works) -> (Int, Int, Int, Int) {
  (works.mixed, works.carried(), works.placed(), works.returned)
}

test "a chain is booked whole, and only for the slab's exact volume" {
  for volume in [11, 12, 13] {
    var works = with_slab(volume)
    expect works.book(0, two_trips()) == (volume == 12)
    expect works.diary.trips.size == (if volume == 12 { 2 } else { 0 })
  }
}

test "only a slab that's begun is booked a spare load, and for no more than it has room for" {
  spare = Trip { slab: 0, plant: 1, truck: 6, units: 1, load_at: 10, pour_at: 50, free_at: 200 }
  var works = first_load_mixed()
  expect not works.book(0, [spare])

  // That leaves room for 11 units, of which 4 are booked.
  expect works.pour(1)
  expect not works.book(0, [Trip { ..spare, units: 8 }])
  expect works.book(0, [Trip { ..spare, units: 7 }])
}

test "a chain that needs one truck in two places isn't booked" {
  var works = with_slab(12)
  expect not works.book(0, two_trips().map(trip => Trip { ..trip, truck: 1 }))
  expect works.diary.trips.is_empty()
}

test "a chain whose trips take no time isn't booked" {
  var works = with_slab(16)
  hasty = Trip { slab: 0, plant: 0, truck: 1, units: 8, load_at: 1, pour_at: 0, free_at: 1 }
  expect not works.book(0, [hasty, Trip { ..hasty, plant: 1 }])
  expect not works.book(0, [hasty, Trip { ..hasty, load_at: 20 }])
}

test "a trip can't be slipped into a chain if it's past its loading time, or has already set off" {
  var works = with_slab(12)
  extra = Trip { slab: 0, plant: 0, truck: 3, units: 8, load_at: 80, pour_at: 140, free_at: 280 }
  expect not works.book(0, two_trips() + [Trip { ..extra, is_under_way: true }])
  expect not works.book(0, two_trips() + [Trip { ..extra, load_at: -20, pour_at: 40 }])
  expect works.book(0, two_trips())
}

test "a trip is booked only for a truck that exists, at its own plant" {
  for (truck, plant, is_booked) in [(1, 0, true), (6, 1, true), (1, 1, false), (4, 0, false)] {
    var works = with_slab(8)
    expect works.book(0, [Trip { ..two_trips()[0], truck, plant }]) == is_booked
  }
}

test "a plant can't go while a truck is out, and a pour can't start on the bookings that it had" {
  var works = with_slab(12)
  expect works.book(0, [two_trips()[0], Trip { ..two_trips()[1], truck: 6, plant: 1 }])
  expect works.mix(0)
  expect not works.remove_plant(0) and works.remove_plant(1)
  expect works.shortfall(0) == 4 and not works.pour(1)
}

test "a load is mixed only at its booked time" {
  var works = first_load_mixed()
  expect not works.mix(0) and not works.mix(1)
  wait(edit works, 40)
  expect works.mix(1)
  expect totals(works) == (12, 12, 0, 0)
}

test "a pour can't start once a later trip has lost its booking" {
  var works = first_load_mixed()
  works.cancel(0)
  expect works.shortfall(0) == 4 and not works.pour(1)
  expect works.book(0, two_trips()[1..])
  expect works.pour(1)
}

test "a pour can't start once a loading time has been missed" {
  var works = first_load_mixed()
  wait(edit works, 41)
  expect not works.pour(1)
}

test "a pour can't start on a load that's due too late to be poured in full" {
  // The last of eight units is poured 42 ticks after the first, and they expire at tick 240.
  for (pour_at, lacking) in [(198, 0), (199, 1), (240, 7), (241, 8), (indefinitely, 8)] {
    var works = first_load_mixed()
    expect works.retime(1, pour_at, indefinitely)
    expect works.shortfall(0) == lacking and works.pour(1) == (lacking == 0)
  }
}

test "a pour that has started goes on without its bookings" {
  var works = first_load_mixed()
  expect works.pour(1)
  works.cancel(0)
  expect works.pour(1)
}

test "a truck that's out can't be retimed to be free before its pour and its wash are over" {
  var works = first_load_mixed()
  expect not works.retime(1, 35, 999) and not works.retime(1, 100, 183)
  expect works.retime(1, 100, 184) and works.retime(1, indefinitely, indefinitely)

  // One that has turned back has nothing to pour, but is still out.
  works.write_off(1)
  wait(edit works, 50)
  expect not works.retime(1, 100, 50) and works.retime(1, 100, 90)
}

test "what expires in the drum is returned" {
  var works = first_load_mixed()
  for _ in 0..3 { expect works.pour(1) }
  wait(edit works, 60 * minute + 1)
  expect not works.pour(1) and works.units_on_the_way(0) == 0
  expect totals(works) == (8, 5, 3, 0)
  works.wash_out(1)
  expect totals(works) == (8, 0, 3, 5)
}

test "a slab that's broken up takes no more, and its concrete still counts as placed" {
  var works = first_load_mixed()
  expect works.pour(1)
  works.break_up(0)
  expect not works.pour(1) and works.diary.trips.size == 1
  expect totals(works) == (8, 7, 1, 0)
}

test "a slab that was kept comes back with its units and its order, and is counted once" {
  var works = first_load_mixed()
  expect works.set_order(0, Order { plant: 0 }) and works.pour(1)
  was = copy works.slabs[0]
  works.break_up(0, is_kept: true)
  expect not works.pour(1) and totals(works) == (8, 7, 1, 0)

  works.bring_back(0)
  expect works.slabs[0] == was and works.order_of(0).plant == 0 and works.cleared.is_empty()
  expect totals(works) == (8, 7, 1, 0) and works.pour(1)
}

test "a load that's recalled holds its truck again, and is no younger" {
  var works = first_load_mixed()
  expect works.pour(1)
  works.break_up(0, is_kept: true)
  works.write_off(1)
  expect works.retime(1, indefinitely, 90) and works.interrupted.size == 2

  works.bring_back(0)
  expect not works.pour(1)
  works.recall(1)
  expect works.diary.trips[0].free_at == 144 and works.pour(1)
  wait(edit works, 60 * minute + 1)
  expect not works.pour(1)
}

// ## Orders

test "a chain is booked only if it keeps to the slab's order" {
  for (given, is_booked) in [
    (Order { start: :held }, false),
    (Order { start: :at(61) }, false),
    (Order { start: :at(60) }, true),
    (Order { plant: 1 }, false),
    (Order { plant: 0 }, true),
  ] {
    var works = with_slab(12)
    expect works.set_order(0, given)
    expect works.book(0, two_trips()) == is_booked
  }
}

test "a slab loses its bookings to an order that rules one out, and keeps them otherwise" {
  for (given, trips) in [
    (Order { start: :held }, 0),
    (Order { start: :at(61) }, 0),
    (Order { plant: 1 }, 0),
    (Order { start: :at(60), plant: 0 }, 2),
  ] {
    var works = with_slab(12)
    expect works.book(0, two_trips()) and works.set_order(0, given)
    expect works.diary.trips.size == trips
  }
}

test "a load that's mixed isn't poured before the set time, while held, or if it's ruled out" {
  var works = with_slab(8)
  expect works.book(0, two_trips()[..1]) and works.mix(0)
  wait(edit works, 59)
  for given in [Order { start: :held }, Order { plant: 1 }, Order { start: :at(60) }] {
    expect works.set_order(0, given) and not works.pour(1)
  }

  wait(edit works, 1)
  expect works.pour(1)
}

test "once a slab is begun, the only change to its order is to any plant" {
  var works = first_load_mixed()
  given = Order { start: :at(0), plant: 0 }
  expect works.set_order(0, given) and works.pour(1)
  for start in [Start.soon, :held, :at(60)] {
    expect not works.set_order(0, Order { ..given, start })
  }

  expect not works.set_order(0, Order { ..given, plant: 1 })
  expect works.set_order(0, Order { ..given, plant: none }) and works.shortfall(0) == 0
  expect not works.set_order(0, given)
}
