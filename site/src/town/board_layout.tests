import ../rules/timing { minute }
import ./dispatcher
import ./samples { one_street, plot, tile }

test "a truck's row has its loading, driving, pouring and washing, until it's cut off" {
  var town = one_street()
  _ = town.outline_slab(plot(11, 6, 2, 2), true)
  dispatcher.step(edit town)

  // The gate is eight tiles away.
  rows = rows_in(town)
  expect rows.map(row => row.bars.size) == [4, 4, 0, 0, 0]
  expect rows[0].bars.map(bar => (bar.leg, bar.from / minute, bar.to / minute))
    == [(:load, 0, 9), (:drive, 9, 37), (:wash, 37, 46), (:pour, 17, 29)]

  town.toggle_closure(tile(8, 5))
  dispatcher.step(edit town)
  expect rows_in(town).map(row => row.bars.map(bar => (bar.leg, bar.to)))
    == [[(:stuck, span)], [], [], [], []]
}

test "the trucks for a slab that's cleared are shown going home, and not as cut off" {
  var town = one_street()
  _ = town.outline_slab(plot(13, 6, 4, 4), true)
  for _ in 0..55 * minute { dispatcher.step(edit town) }
  expect town.trucks.map(truck => truck.job) == [:parked, :returning, :pouring, :loading, :parked]

  town.clear(tile(14, 7))
  dispatcher.review(edit town)
  expect rows_in(town).all(row => row.bars.all(bar => bar.leg is not :stuck | :pour))
}
