import ./samples { one_street, plot, tile }

test "a site has a gate once a road touches it, and moves it if that road is closed" {
  var town = one_street()
  id = town.outline_slab(plot(10, 8, 3, 3), true)
  expect update(edit town) == :supply and update(edit town) == :nothing
  expect town.sites[id].gate() is none

  town.pave(tile(9, 5).path_to(tile(9, 10)))
  expect update(edit town) == :supply and town.sites[id].gate() == tile(9, 9)

  town.toggle_closure(tile(9, 9))
  expect update(edit town) == :supply and town.sites[id].gate() == tile(9, 8)
}

test "a survey reports the greatest change since the last, and a road that's there already is none" {
  var town = one_street()
  expect update(edit town) == :supply
  town.pave(tile(5, 5).path_to(tile(8, 5)))
  expect update(edit town) == :nothing

  town.clear(tile(20, 20))
  expect update(edit town) == :ground
  slab = town.outline_slab(plot(10, 6, 2, 2), true)
  expect update(edit town) == :ground

  town.clear(tile(16, 5))
  town.break_up(slab)
  expect update(edit town) == :supply
}
