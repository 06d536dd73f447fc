import ./samples { tile }

// A loop of road round a block, whose corners are (0, 0) and (4, 2).
fn ring_road() -> Land {
  var land = Land.new()
  for road in tile(0, 0).path_to(tile(4, 2)) + tile(4, 2).path_to(tile(0, 0)) {
    land.set(road, :road)
  }

  land
}

test "the route takes the short way round" {
  route = Route.to(tile(4, 0), ring_road())
  expect route.steps_from(tile(0, 0)) == 4
  expect route.path_from(tile(2, 0), ring_road()) == [tile(2, 0), tile(3, 0), tile(4, 0)]
  expect route.steps_from(tile(2, 1)) is none
}

test "a closed road sends it the long way" {
  var land = ring_road()
  land.set(tile(2, 0), :closed_road)
  route = Route.to(tile(4, 0), land)
  expect route.steps_from(tile(0, 0)) == 8
  expect route.next_from(tile(1, 0), land) == tile(0, 0)

  // A truck that's caught on the closed tile can drive off it.
  expect route.steps_from(tile(2, 0)) == 2
}

test "with both ways closed, it leads up to the nearer barrier" {
  var land = ring_road()
  land.set(tile(2, 0), :closed_road)
  land.set(tile(2, 2), :closed_road)
  route = Route.to(tile(4, 0), land)
  expect route.steps_from(tile(0, 0)) is none
  expect route.path_from(tile(0, 0), land) == [tile(0, 0), tile(1, 0)]
}

test "nothing leads to a tile that has no road" {
  expect Route.to(tile(2, 1), ring_road()).next_from(tile(2, 0), ring_road()) is none
}
