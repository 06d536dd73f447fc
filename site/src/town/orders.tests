// The player orders pours, in the opening town at 14:00.
import ../rules/diary { Trip }
import ../rules/timing { day, minute }
import ./board_layout
import ./dispatcher
import ./inspector { run_on_time, run_to, run_to_the_end }
import ./plant
import ./player {
  amber, booked_start, card, choose_plant, choose_start, cobalt, draw_road, loads, ours, outcome,
  outline, place_plant, toggle, with_the_slab,
}
import ./samples { at, plot, quiet_afternoon, tile }

// ## On hold

fn with_new_slabs_held() -> Town {
  var town = quiet_afternoon()
  town.holds_new_slabs = true
  _ = outline(edit town, plot(17, 3, 3, 4))
  town
}

test "a slab that begins held has nothing booked or mixed until it's let go" {
  var town = with_new_slabs_held()
  mixed = town.works.mixed
  expect card(town).status == "On hold" and card(town).mood == :waiting
  expect board_layout.rows_in(town).all(row => row.bars.is_empty())
  run_to(edit town, at(15, 0))
  expect town.works.mixed == mixed

  choose_start(edit town, :soon)
  expect card(town).status == "Booked to start at 15:23"
  expect outcome(edit town) == (48, 0, 0) and loads(town)[0] == (6, at(15, 23, 15))
}

test "only the player's slabs begin held, and they say so whatever else they lack" {
  var town = with_new_slabs_held()
  councils = town.outline_slab(plot(23, 13, 4, 3), false)
  roadless = outline(edit town, plot(1, 0, 3, 3))
  expect card(town, slab: councils).status == "Booked to start at 14:17"
  expect card(town, slab: roadless).status == "On hold"

  choose_start(edit town, :soon, slab: roadless)
  expect card(town, slab: roadless).status == "Needs a road beside it"
}

test "a load that's mixed goes back when its slab is put on hold" {
  var town = with_the_slab()
  mixed = town.works.mixed
  run_to(edit town, at(14, 10))
  expect town.works.loads[6].mixed_at == at(14, 0, 15)

  choose_start(edit town, :held)
  expect card(town).status == "On hold"
  run_to(edit town, at(16, 0))
  expect town.works.mixed == mixed + 8 and town.sites[ours].returned == 8

  choose_start(edit town, :soon)
  expect outcome(edit town) == (48, 0, 8)
}

test "a slab can be held at any tick until its first unit is placed, and not after" {
  for tick in at(14, 0)..at(14, 23, 15) by 3 {
    var town = with_the_slab()
    run_to(edit town, tick)
    carried = town.works.carried()
    choose_start(edit town, :held)
    choose_start(edit town, :soon)
    expect outcome(edit town) == (48, 0, carried)
  }

  var begun = with_the_slab()
  run_to(edit begun, at(14, 23, 15))
  expect set_start(ours, :held, edit begun) fails Refusal.pour_begun
  expect outcome(edit begun) == (48, 0, 0)
}

// ## From one plant

fn plants_in(town: Town) -> Set<Int> {
  Set.of(loads(town).map(((truck, _)) => plant.of_truck(truck)))
}

test "a slab that's Amber only is poured by Amber's trucks, though Cobalt is nearer" {
  var town = with_the_slab(only: amber)
  mixed = town.works.mixed
  expect card(town).only_plant == amber and town.sites[ours].gate() == tile(18, 7)
  expect outcome(edit town) == (48, 0, 0) and town.works.mixed == mixed + 48
  trucks = [1, 2, 3, 4, 5, 1]
  expect loads(town) == List.filled_by(6, k => (trucks[k], at(14, 26, 15) + k * at(0, 15, 30)))
  expect card(town).only_plant is none
}

test "the pump goes by the chosen plant alone" {
  var town = quiet_afternoon()
  _ = outline(edit town, plot(24, 8, 4, 4))
  expect town.sites[ours].gate() == tile(28, 10)
  choose_plant(edit town, amber)
  expect town.sites[ours].gate() == tile(25, 7)
  choose_plant(edit town, none)
  expect town.sites[ours].gate() == tile(28, 10)
}

test "a slab that its plant can't reach names that plant" {
  var town = with_the_slab(only: amber)
  for y in [9, 13] { toggle(edit town, 5, y) }
  expect card(town).status == "No open road from Amber"

  // This way round is by the eastern bridges, and 46 tiles long.
  toggle(edit town, 5, 13)
  toggle(edit town, 14, 12)
  expect card(town).status == "Too far from Amber"
  expect outcome(edit town) == (0, 0, 0)
}

test "a road that's drawn over a closure doesn't open it, but a new bridge is a way round" {
  var town = quiet_afternoon()
  for (x, y) in [(22, 7), (21, 16)] { toggle(edit town, x, y) }
  _ = outline(edit town, plot(15, 17, 2, 3))
  choose_plant(edit town, cobalt)
  expect card(town).status == "No open road from Cobalt"
  draw_road(edit town, (20, 7), (24, 7))
  expect card(town).status == "No open road from Cobalt" and not town.land.is_open(tile(22, 7))

  draw_road(edit town, (19, 12), (27, 12))
  draw_road(edit town, (19, 12), (19, 15))
  expect card(town).status == "Booked to start at 14:26"
  expect outcome(edit town) == (24, 0, 0) and loads(town).map(((truck, _)) => truck) == [6, 7, 8]
}

test "a slab whose plant is cleared needs it, after a road, and a new one of that name serves it" {
  var town = with_the_slab(only: amber)
  roadless = outline(edit town, plot(1, 0, 3, 3))
  choose_plant(edit town, amber, slab: roadless)
  town.clear(tile(2, 11))
  dispatcher.review(edit town)
  expect card(town).status == "Needs the Amber plant" and card(town).only_plant == amber
  expect card(town, slab: roadless).status == "Needs a road beside it"
  expect set_plant(ours, 2, edit town) fails Refusal.no_such_plant

  town.build_plant(plot(8, 3, 4, 4))
  expect outcome(edit town) == (48, 0, 0) and plants_in(town) == Set.of([amber])
}

test "loads that are mixed go back only if their plant is ruled out" {
  for (only, returned) in [(amber, 16), (cobalt, 0)] {
    var town = with_the_slab()
    run_to(edit town, at(14, 20))
    choose_plant(edit town, only)
    expect outcome(edit town) == (48, 0, returned) and plants_in(town) == Set.of([only])
  }
}

// Truck 9 is sent the long way round, and only Amber could bridge the pause.
fn cobalt_slab_with_late_load() -> Town {
  var town = with_the_slab(only: cobalt)
  run_to(edit town, at(14, 50))
  toggle(edit town, 22, 7)
  expect card(town).status == "Seam ahead: a pause of 23 min"
  town
}

test "no other plant rescues a slab that's Cobalt only, and its order is fixed once it's begun" {
  var town = cobalt_slab_with_late_load()
  expect set_plant(ours, amber, edit town) fails Refusal.pour_begun
  expect set_start(ours, :held, edit town) fails Refusal.pour_begun
  expect outcome(edit town) == (48, 1, 0) and plants_in(town) == Set.of([cobalt])
  expect town.slab(ours).units.first_where(unit => unit.has_seam)?.placed_at == at(15, 27, 45)
}

test "a rescue is looked for as soon as any plant is chosen" {
  var town = cobalt_slab_with_late_load()
  run_to(edit town, at(14, 55))
  choose_plant(edit town, none)
  expect card(town).status.starts_with("Pouring until")
  expect outcome(edit town) == (48, 0, 0)
  expect loads(town)
    .any(((truck, placed_at)) => plant.of_truck(truck) == amber and placed_at <= at(15, 24, 45))
}

test "a card says that another plant could save the pour for just as long as that's true" {
  var town = cobalt_slab_with_late_load()
  while not town.slab(ours).is_finished() {
    expect card(town).could_be_saved == (town.now() <= at(14, 58, 30))
    if town.now() <= at(15, 0) {
      var opened = copy town
      choose_plant(edit opened, none)
      expect not card(opened).could_be_saved
      expect (outcome(edit opened).1 == 0) == card(town).could_be_saved
    }

    run_to(edit town, town.now() + 1)
  }
}

test "another plant could save a pour that's cut off from its own, unless that's cut off too" {
  var town = with_the_slab(only: amber)
  run_to(edit town, at(14, 30))
  expect not card(town).could_be_saved
  for y in [9, 13] { toggle(edit town, 5, y) }
  expect card(town).status == "No open road from Amber" and card(town).could_be_saved

  var opened = copy town
  choose_plant(edit opened, none)
  expect outcome(edit opened).1 == 0

  toggle(edit town, 28, 11)
  expect not card(town).could_be_saved
}

// ## At a set time

// When the first load was mixed, and when its first unit was placed.
fn first_unit(town: Town, slab: Int = ours) -> (Int, Int) {
  (town.slab(slab).units[0].mixed_at, town.slab(slab).units[0].placed_at)
}

test "a slab with a set time is booked at once, and begins at that very tick" {
  var town = with_the_slab(start: :at(at(16, 0)))
  expect card(town).status == "Booked to start at 16:00"
  expect outcome(edit town) == (48, 0, 0) and first_unit(town) == (at(15, 37), at(16, 0))
  expect town.slab(ours).last_placed_at() == at(17, 28)
}

test "a slab that's set for too soon says when it will start, and when it was asked for" {
  var town = with_the_slab(start: :at(at(14, 15)))
  run_to(edit town, at(14, 20))
  expect card(town).status == "Booked to start at 14:23, asked for 14:15"
  expect outcome(edit town) == (48, 0, 0) and first_unit(town).1 == at(14, 23, 15)
}

test "a start is tomorrow's until midnight" {
  var town = with_the_slab(start: :at(day + at(9, 0)))
  expect card(town).status == "Booked to start at 09:00 tomorrow"
  run_to(edit town, day)
  expect card(town).status == "Booked to start at 09:00"
  expect outcome(edit town) == (48, 0, 0) and first_unit(town).1 == day + at(9, 0)
}

test "a start can only be set for a quarter hour in the next 24 hours" {
  var town = with_the_slab()
  for tick in [at(13, 45), at(14, 0), at(14, 20), day + at(14, 15)] {
    expect set_start(ours, :at(tick), edit town) fails Refusal.bad_time
  }

  expect set_start(ours, :at(day + at(14, 0)), edit town) succeeds
}

test "a slab with a set time goes ahead of an older one, which is booked round it" {
  var town = quiet_afternoon()
  (older, newer) = (outline(edit town, plot(23, 13, 4, 3)), outline(edit town, plot(17, 3, 3, 4)))
  for slab in [older, newer] { choose_plant(edit town, cobalt, slab: slab) }
  expect card(town, slab: older).status == "Booked to start at 14:17"
  expect card(town, slab: newer).status == "Booked to start at 15:20"

  choose_start(edit town, :at(at(15, 0)), slab: newer)
  expect outcome(edit town, slab: newer) == (48, 0, 0)
  expect first_unit(town, slab: newer).1 == at(15, 0)
  expect outcome(edit town, slab: older) == (48, 0, 0)
}

test "of two slabs that need the same trucks, the earlier time comes first, and then the number" {
  for (older_time, winner) in [(at(16, 0), ours), (at(16, 15), ours + 1)] {
    var town = quiet_afternoon()
    (older, newer) = (outline(edit town, plot(23, 13, 4, 3)), outline(edit town, plot(17, 3, 3, 4)))
    for (slab, tick) in [(newer, at(16, 0)), (older, older_time)] {
      choose_plant(edit town, amber, slab: slab)
      choose_start(edit town, :at(tick), slab: slab)
    }

    expect card(town, slab: winner).status == "Booked to start at 16:00"
    expect card(town, slab: older + newer - winner).status.contains(", asked for 16:")
  }
}

test "a set time takes no truck from a running pour, and is booked however long that takes" {
  var town = with_the_slab(only: amber)
  choose_start(edit town, :held)
  long = outline(edit town, plot(29, 13, 7, 3))
  choose_plant(edit town, amber, slab: long)
  run_to(edit town, at(14, 1))
  booked = forecast.chain_for(long, town)

  choose_start(edit town, :at(at(14, 30)))
  expect forecast.chain_for(long, town) == booked
  starts_at = forecast.chain_for(ours, town)[0].pour_at
  expect starts_at > at(17, 0)
  expect outcome(edit town) == (48, 0, 0) and first_unit(town).1 == starts_at
}

test "two slabs can start together, though their first loads need the same bay at once" {
  var town = quiet_afternoon()
  slabs = [plot(26, 9, 2, 2), plot(26, 12, 2, 2)].map(where_to => outline(edit town, where_to))
  for slab in slabs { choose_start(edit town, :at(at(15, 0)), slab: slab) }
  expect town.works.diary.trips.any((_, trip) => trip.wait > 0)
  run_on_time(edit town, 120 * minute)
  expect slabs.all(slab => first_unit(town, slab: slab).1 == at(15, 0))
}

// It's mixed for the long way round, which is opened before it leaves.
fn first_truck_early() -> Town {
  var town = with_the_slab()
  toggle(edit town, 22, 7)
  choose_plant(edit town, cobalt)
  choose_start(edit town, :at(at(15, 0)))
  run_to(edit town, at(14, 25))
  toggle(edit town, 22, 7)
  town
}

test "a truck that comes early waits at the pump" {
  var town = first_truck_early()
  run_to(edit town, at(14, 42) - 1)
  expect not town.trucks.any(truck => truck.is_at(tile(18, 7)))
  run_to(edit town, at(14, 42))
  expect town.trucks.any(truck => truck.is_at(tile(18, 7)))
  expect card(town).status == "Booked to start at 15:00"
  expect outcome(edit town) == (48, 0, 0) and first_unit(town) == (at(14, 19), at(15, 0))
}

test "a load that's waiting goes back for a later time, and is poured for a sooner one" {
  for (start, starts_at, returned) in [
    (Start.at(at(15, 15)), at(15, 15), 8),
    (Start.at(at(14, 45)), at(14, 45), 0),
    (Start.soon, at(14, 43, 15), 0),
  ] {
    var town = first_truck_early()
    run_to(edit town, at(14, 43))
    choose_start(edit town, start)
    expect outcome(edit town) == (48, 0, returned) and first_unit(town).1 == starts_at
  }
}

test "a load that's mixed is kept for the very time that it's booked to start" {
  var town = with_the_slab(start: :at(at(15, 0)))
  run_to(edit town, at(14, 40))
  set_start(ours, :soon, edit town)
  choose_start(edit town, :at(at(15, 0)))
  expect outcome(edit town) == (48, 0, 0) and first_unit(town) == (at(14, 37), at(15, 0))
}

test "a set start is kept when a later load, that was mixed before the first, runs a little late" {
  var town = quiet_afternoon()
  _ = outline(edit town, plot(26, 9, 2, 2))
  choose_start(edit town, :at(at(15, 0)))

  // The second load is given to Amber, which is 29 tiles away.
  [first, second] = forecast.chain_for(ours, town) else panic("it takes two loads")
  farther = 29 * minute - second.drive()
  town.works.cancel(ours)
  expect town.works.book(ours, [
    first,
    Trip {
      ..second,
      plant: amber,
      truck: 1,
      load_at: second.load_at - farther,
      free_at: second.free_at + farther,
    },
  ])

  run_to(edit town, at(14, 45))
  expect town.is_running(ours)
  toggle(edit town, 5, 9)
  run_to(edit town, at(14, 46))
  toggle(edit town, 5, 9)
  expect card(town).status == "Booked to start at 15:00"
  expect outcome(edit town) == (16, 0, 0) and first_unit(town).1 == at(15, 0)
}

// ## From any plant

test "a slab is booked at once from an idle plant, while a nearer one is busy for hours" {
  var town = quiet_afternoon()
  long = outline(edit town, plot(6, 12, 8, 4))
  choose_plant(edit town, cobalt, slab: long)
  other = outline(edit town, plot(25, 9, 3, 5))
  expect card(town, slab: other).status == "Booked to start at 14:39"

  expect outcome(edit town, slab: long) == (128, 0, 0) and town.slab(other).seams() == 0
  expect [long, other].map(id => first_unit(town, slab: id).1 / minute)
    == [at(14, 32) / minute, at(14, 39) / minute]
}

test "with no orders, a slab doesn't wait for a near plant when a far one could start sooner" {
  var town = quiet_afternoon()
  (first, second) = (outline(edit town, plot(7, 12, 7, 3)), outline(edit town, plot(0, 3, 2, 7)))
  expect card(town, slab: first).status == "Booked to start at 14:26"
  expect booked_start(town, slab: second) < at(14, 40)

  expect outcome(edit town, slab: first) == (84, 0, 0) and town.slab(second).seams() == 0
  expect first_unit(town, slab: first).1 < at(14, 27)
    and first_unit(town, slab: second).1 < at(14, 40)
}

test "a slab that's too far is booked once a nearer plant is placed, which takes the free name" {
  var town = quiet_afternoon()
  town.clear(tile(2, 11))
  toggle(edit town, 22, 7)
  _ = outline(edit town, plot(1, 8, 2, 2))
  expect card(town).status == "Too far: needs a nearer plant"

  place_plant(edit town, plot(8, 3, 4, 4))
  expect town.plants[amber].plot == plot(8, 3, 4, 4) and plant.names[amber] == "Amber"
  expect card(town).status == "Booked to start at 14:17"
  expect outcome(edit town) == (16, 0, 0) and loads(town).map(((truck, _)) => truck) == [1, 2]
}

// ## Changing the plant for a set time

fn three_set_starts_at_15_05() -> Town {
  var town = quiet_afternoon()
  for (where_to, tick) in [
    (plot(15, 17, 2, 3), at(15, 15)), (plot(6, 13, 8, 3), at(16, 0)), (plot(9, 3, 4, 4), at(15, 0)),
  ] {
    choose_start(edit town, :at(tick), slab: outline(edit town, where_to))
  }

  run_to(edit town, at(15, 5))
  town
}

test "a slab whose one good load can't be followed is booked afresh as soon as its plant is chosen" {
  var town = three_set_starts_at_15_05()
  choose_plant(edit town, amber)
  expect card(town).status == "Booked to start at 16:44, asked for 15:15"

  starts_at = booked_start(town)
  run_to_the_end(edit town)
  expect [4, 5, 6].map(id => first_unit(town, slab: id).1) == [starts_at, at(16, 0), at(15, 0)]
  expect [4, 5, 6].all(id => town.slab(id).is_finished() and town.slab(id).seams() == 0)
  expect plants_in(town) == Set.of([amber])
}

test "it's the same if the plant is chosen first, and the time is set afterward" {
  var town = three_set_starts_at_15_05()
  choose_start(edit town, :soon)
  choose_plant(edit town, amber)
  expect card(town).status == "Waiting for trucks"
  choose_start(edit town, :at(at(15, 15)))
  expect card(town).status == "Booked to start at 16:44, asked for 15:15"
}

test "a set start keeps the loads that its new plant can follow" {
  var town = with_the_slab(start: :at(at(15, 0)))
  run_to(edit town, at(14, 55))
  choose_plant(edit town, cobalt)
  expect outcome(edit town) == (48, 0, 0) and first_unit(town) == (at(14, 37), at(15, 0))
}
