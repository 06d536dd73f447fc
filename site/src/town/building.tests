import ./samples { one_street, plot, tile }

test "a plant faces the road, and comes with five trucks" {
  town = one_street()
  expect town.plants[0].gate() == tile(3, 5)
  expect town.trucks.map(truck => truck.number) == [1, 2, 3, 4, 5]
}

test "nothing is built on a road, in the river, off the map or on something else" {
  var town = one_street()
  for taken in [plot(8, 3, 4, 4), plot(19, 10, 4, 4), plot(34, 10, 4, 4), plot(4, 0, 4, 4)] {
    expect town.outline_slab(taken, true) fails Refusal.no_room
    expect town.build_plant(taken) fails Refusal.no_room
  }

  expect town.outline_slab(plot(5, 8, 1, 4), true) fails Refusal.wrong_size
  expect town.outline_slab(plot(5, 8, 9, 4), true) fails Refusal.wrong_size
}

test "there's room for five plants, and one that's cleared makes room for another" {
  var town = one_street()
  for k in 0..4 { town.build_plant(plot(k * 4, 10, 4, 4)) }
  expect town.build_plant(plot(0, 16, 4, 4)) fails Refusal.too_many_plants
  town.clear(tile(5, 11))
  expect town.trucks.size == 20
  town.build_plant(plot(0, 16, 4, 4))
  expect Set.of(town.trucks.map(truck => truck.number)).size == 25
}
