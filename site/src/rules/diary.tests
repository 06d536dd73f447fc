fn trip(truck: Int, load_at: Int, free_at: Int, plant: Int = 0, slab: Int = 0) -> Trip {
  Trip { slab, plant, truck, units: 8, load_at, pour_at: load_at + 50, free_at }
}

fn can_book(load_at: Int, pour_at: Int, free_at: Int) -> Bool {
  var diary = Diary.new()
  diary.add(Trip { ..trip(1, load_at, free_at), pour_at })
}

// Loading and washing take 36 ticks each, and pouring eight units takes 48.
test can_book {
  0, 36, 120  => true  // The slab is at the plant's gate.
  0, 35, 999  => false
  0, 76, 200  => true  // It's 40 ticks each way.
  0, 76, 199  => false
  0, 198, 444 => true  // The last unit is just an hour old.
  0, 199, 999 => false
}

test "a wait at the pump ages the load, and isn't part of the drive back" {
  queued = Trip { ..trip(1, 0, 210), pour_at: 86, wait: 10 }
  expect queued.drive() == 40 and queued.is_workable()
  expect not Trip { ..queued, free_at: 209 }.is_workable()
  expect not Trip { ..queued, pour_at: 199, wait: 123, free_at: 999 }.is_workable()
}

test "a truck can be booked again from the tick when it's free" {
  var diary = Diary.new()
  expect diary.add(trip(1, 0, 200))
  expect not diary.add(trip(1, 199, 400))
  expect diary.add(trip(1, 200, 400))
}

expect bay_time == 4 * timing.minute

test "two trucks can load together only at different plants" {
  var diary = Diary.new()
  expect diary.add(trip(1, 100, 300))
  expect not diary.add(trip(2, 100 + bay_time - 1, 300))
  expect not diary.add(trip(2, 100 - bay_time + 1, 300))
  expect diary.add(trip(2, 100 + bay_time, 300))
  expect diary.add(trip(3, 100, 300, plant: 1))
}

test "a late truck loses its next booking, and keeps the one after" {
  var diary = Diary.new()
  for booked in [trip(1, 0, 200), trip(1, 200, 400), trip(1, 400, 600), trip(2, 220, 420)] {
    expect diary.add(booked)
  }

  diary.set_off(0)
  diary.retime(0, 80, 230)
  expect diary.trips.keys().sorted() == [0, 2, 3]
  expect diary.trips[0].pour_at == 80 and diary.trips[0].free_at == 230
}

test "a booking counts until it sets off, is canceled or is missed" {
  var diary = Diary.new()
  for booked in [trip(1, 0, 200), trip(2, 40, 240), trip(3, 80, 280, slab: 1)] {
    expect diary.add(booked)
  }

  expect diary.units_booked(0, 0) == 16 and diary.units_booked(0, 1) == 8
  diary.set_off(0)
  expect diary.units_booked(0, 0) == 8
  diary.cancel(0)
  expect diary.units_booked(0, 0) == 0 and diary.units_booked(1, 0) == 8
  expect diary.trips.has(0)
}
