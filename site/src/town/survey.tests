import ./samples { one_street, plot, tile }

test "a site has a gate once a road touches it, and moves it if that road is closed" {
  var town = one_street()
  id = town.outline_slab(plot(10, 8, 3, 3), true)
  expect update(edit town) == :supply and update(edit town) == :nothing
  expect town.sites[id].gate() is none

  town.land.pave(tile(9, 5).path_to(tile(9, 10)))
  expect update(edit town) == :supply and town.sites[id].gate() == tile(9, 9)

  town.toggle_closure(tile(9, 9))
  expect update(edit town) == :supply and town.sites[id].gate() == tile(9, 8)
}
