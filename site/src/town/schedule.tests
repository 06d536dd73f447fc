import ../rules/timing { minute }
import ./dispatcher
import ./samples { one_street, plot, tile }

test "a truck's row has its loading, driving, pouring and washing, until it's cut off" {
  var town = one_street()
  _ = town.outline_slab(plot(11, 6, 2, 2), true)
  dispatcher.step(edit town)

  // The gate is eight tiles away.
  rows = rows_in(town)
  expect rows.map(row => row.bars.size) == [4, 4, 0, 0, 0]
  expect rows[0].bars.map(bar => (bar.leg, bar.from / minute, bar.to / minute))
    == [(:load, 0, 9), (:drive, 9, 37), (:wash, 37, 46), (:pour, 17, 29)]

  town.toggle_closure(tile(8, 5))
  dispatcher.step(edit town)
  expect rows_in(town).map(row => row.bars.map(bar => (bar.leg, bar.to)))
    == [[(:stuck, span)], [], [], [], []]
}
