import ./timing { minute }

test "a pause of twenty minutes leaves no seam, and one tick more does" {
  var slab = Slab.new(4)
  for now in [500, 500 + 20 * minute, 501 + 40 * minute, 502 + 40 * minute] {
    expect slab.place(1, 1, now, now)
  }

  expect slab.units.map(unit => unit.has_seam) == [false, false, true, false]
  expect slab.seams() == 1
}

test "concrete can be poured for an hour, and no longer" {
  var slab = Slab.new(4)
  expect slab.place(1, 1, 0, 60 * minute)
  expect not slab.place(1, 1, 0, 60 * minute + 1)
  expect slab.units.size == 1
}

test "a full slab takes no more" {
  var slab = Slab.new(1)
  expect slab.place(1, 1, 0, 0) and slab.is_finished()
  expect not slab.place(1, 1, 0, 1)
}

test "each load leaves a band, which knows the pause before it" {
  var slab = Slab.new(9)
  for (trip, now) in [(7, 10), (7, 16), (8, 40), (9, 200), (9, 206), (9, 212)] {
    expect slab.place(trip, 1, 0, now)
  }

  expect slab.bands().map(band => (band.first.trip, band.units, band.pause, band.first.has_seam))
    == [(7, 2, 0, false), (8, 1, 24, false), (9, 3, 160, true)]
}
