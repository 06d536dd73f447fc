import ../rules/timing { hour }
import ./dispatcher
import ./samples { one_street, plot }

// Sends the dog east along a slab that's poured from x = 8 to x = 16, some time into its pour.
fn prints_after(ticks: Int) -> List<F32> {
  var town = one_street(), dog = Dog.new(vec2(7, 7.5)), rng = random.new(1)
  id = town.outline_slab(plot(8, 6, 8, 3), true) catch _ { panic("no room") }
  for _ in 0..ticks { dispatcher.step(edit town) }
  dog.throw_ball(vec2(17.5, 7.5), town.now())
  while dog.is_after_ball {
    dispatcher.step(edit town)
    dog.step(edit town, edit rng)
  }

  expect dog.at.x > 17
  town.sites[id].prints.map(print => print.at.x)
}

test "paws mark only the concrete that's been poured and is still soft" {
  expect prints_after(0).is_empty()

  // By now about half has been poured, and the first loads have hardened.
  prints = prints_after(2 * hour)
  expect prints.size > 8 and prints.all(x => 9 < x < 13)

  expect prints_after(6 * hour).is_empty()
}

test "the dog runs round a plant to reach its ball" {
  var town = one_street(), dog = Dog.new(vec2(3, 6.5)), rng = random.new(1)
  dog.throw_ball(vec2(3, 0.5), 0)
  while dog.is_after_ball {
    town.works.tick()
    dog.step(edit town, edit rng)
    expect not town.plants[0].plot.has(Tile.under(dog.at))
  }

  expect (dog.at - vec2(3, 0.5)).length() < 0.4
}

test "left to itself, the dog roams and stays on the map" (seed: u8) {
  var town = one_street(), dog = Dog.new(vec2(0.5, 23.5)), rng = random.new(seed), walked: F32 = 0
  for _ in 0..12 * hour {
    town.works.tick()
    dog.step(edit town, edit rng)
    walked += (dog.at - dog.was_at).length()
    expect Tile.under(dog.at).is_on_map()
  }

  expect walked > 20
}
