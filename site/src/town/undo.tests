// The player clears slabs and brings them back, in the opening town.
import ../rules/timing { day, hour }
import ./board_layout
import ./inspector { run_to, run_to_the_end }
import ./land
import ./orders
import ./player {
  amber, card, choose_start, clear_at, clear_between, cobalt, loads, ours, outcome, outline, toggle,
  with_the_slab,
}
import ./samples { at, plot, quiet_afternoon, quiet_morning, tile, world_of }
import ./tools { Stroke }
import ./world { World }

fn clear_the_slab(edit town: Town) { clear_at(edit town, 18, 4) }

// Nothing has happened since the clear, so the town would be rewound. This tries a refit too.
fn bring_back_each_way(edit town: Town) {
  if each(false, true) { refit(edit town) } else { bring_back(edit town) }
}

// ## What's offered

test "a finished slab comes back hours later just as it was, and only once" {
  var town = quiet_afternoon()
  was = copy town
  expect not is_offered(town)
  clear_at(edit town, 8, 9)
  expect town.sites.keys() == [2, 3] and is_offered(town)

  run_to(edit town, at(16, 0))
  bring_back(edit town)
  expect card(town, slab: 1).status == "1 seam, and 32 paw prints" and not is_offered(town)
  expect town.slab(1) == was.slab(1) and town.slab(1).bands().size == 12
  expect town.sites.values() == was.sites.values() and town.works.placed() == was.works.placed()
  expect town.land.tiles_with(:built) == was.land.tiles_with(:built)
}

test "one undo brings back all the slabs of a drag, and none of its roads or plants" {
  var town = quiet_afternoon()
  clear_between(edit town, (2, 10), (16, 10))
  expect town.sites.keys() == [2]
  bring_back(edit town)
  expect town.sites.keys() == [1, 2, 3] and not town.plants.has(amber)
  expect not town.land.has_road(tile(14, 10))
}

test "a drag that's refused partway can be undone as far as it went" {
  var town = quiet_afternoon()
  town.start_roadworks(tile(14, 9), day)
  expect clear_between(edit town, (8, 9), (16, 9)) fails Refusal.roadworks
  expect town.sites.keys() == [2, 3]
  bring_back(edit town)
  expect town.sites.keys() == [1, 2, 3]
}

test "only the last tap that broke up a slab is undone" {
  var town = quiet_afternoon()
  for (x, y) in [(8, 9), (8, 18), (2, 7)] { clear_at(edit town, x, y) }
  for _ in 0..2 {
    bring_back(edit town)
    expect town.sites.keys() == [2, 3] and not town.land.has_road(tile(2, 7))
  }
}

test "nothing comes back while a road is on the ground, and the offer stays" {
  var town = quiet_afternoon()
  clear_at(edit town, 8, 9)
  town.pave(tile(9, 7).path_to(tile(9, 9)))
  was = copy town
  expect bring_back(edit town) fails Refusal.built_over
  expect town == was

  for y in [8, 9] { clear_at(edit town, 9, y) }
  bring_back(edit town)
  expect town.sites.keys() == [1, 2, 3]
}

test "a plant, a slab or a closed road on one slab's ground keeps the whole drag from coming back" (
  cover: land.Cover,
  is_plant: Bool,
) {
  var town = quiet_afternoon()
  clear_between(edit town, (8, 9), (16, 9))
  match cover {
    :built if is_plant => town.build_plant(plot(15, 11, 4, 4))
    :built => _ = outline(edit town, plot(15, 14, 2, 2))
    else => town.set_cover(tile(18, 14), cover)
  }

  is_refused = {
    bring_back(edit town)
    false
  } catch _ {
    true
  }

  expect is_refused == (cover is not :bare | :tree)
  expect is_offered(town) == is_refused and town.sites.has(1) != is_refused
}

test "the offer outlasts days of the council's slabs growing over" {
  var world = World.new(1)
  own = world.town.outline_slab(plot(33, 21, 2, 2), true)
  clear_at(edit world.town, 33, 21)
  world.run(F32(3 * day))
  expect not world.town.sites.has(1) and world.town.cleared.keys() == [own]
  bring_back(edit world.town)
  expect world.town.sites[own].is_players
}

test "a slab that's cleared while it grows over isn't offered, and doesn't end the offer" {
  var town = quiet_afternoon()
  town.sites[1].retired_at = town.now()
  clear_at(edit town, 8, 18)
  clear_at(edit town, 8, 9)
  bring_back(edit town)
  expect town.sites.keys() == [2, 3]
}

// ## Orders

test "a slab comes back with its own number and order, though another has been outlined" {
  var town = with_the_slab(start: :held, only: amber)
  clear_the_slab(edit town)
  expect outline(edit town, plot(23, 13, 4, 3)) == 5
  bring_back(edit town)
  expect town.sites[ours].name() == "Café terrace 4" and card(town).is_players
  expect card(town).status == "On hold" and card(town).only_plant == amber
}

test "a slab isn't held by the switch when it comes back" {
  var town = with_the_slab()
  clear_the_slab(edit town)
  town.holds_new_slabs = true
  bring_back_each_way(edit town)
  expect town.order_of(ours).start == :soon and town.holds_new_slabs
}

test "a slab that comes back before its set time starts at that time" {
  var town = with_the_slab(start: :at(at(16, 0)))
  run_to(edit town, at(14, 10))
  clear_the_slab(edit town)
  run_to(edit town, at(14, 30))
  bring_back(edit town)
  expect card(town).status == "Booked to start at 16:00"
  run_to_the_end(edit town)
  expect town.slab(ours).units[0].placed_at == at(16, 0)
}

test "a slab that comes back after its set time starts as soon as it can" {
  var town = with_the_slab(start: :at(at(16, 0)))
  clear_the_slab(edit town)
  run_to(edit town, at(17, 0))
  bring_back(edit town)
  expect card(town).status == "Booked to start at 17:23, asked for 16:00"
}

// ## Pours

// It has 13 units. Truck 7 is at the pump with three more, and truck 8 is on its way.
fn pour_at_14_45() -> Town {
  var town = with_the_slab()
  run_to(edit town, at(14, 45))
  expect town.slab(ours).units.size == 13
  town
}

test "a pour that's brought back at once goes on with the loads and bookings that it had" {
  var town = pour_at_14_45()
  board = board_layout.rows_in(town)
  clear_the_slab(edit town)
  bring_back_each_way(edit town)
  expect card(town).status == "Pouring until 15:51" and board_layout.rows_in(town) == board
  expect outcome(edit town) == (48, 0, 0)
  expect loads(town)[1..] == [
    (7, at(14, 38, 45)), (8, at(14, 54, 15)), (9, at(15, 9, 45)), (6, at(15, 25, 15)),
    (7, at(15, 40, 45)),
  ]
}

test "at whatever tick a slab is cleared and brought back at once, it's poured just as it would be" {
  set_time_limit(3m)
  is_refitted = each(false, true)
  var town = with_the_slab(), untouched = copy town
  run_to_the_end(edit untouched)
  while town.works.diary.trips.size > 0 {
    clear_the_slab(edit town)
    if is_refitted { refit(edit town) } else { bring_back(edit town) }
    run_to(edit town, town.now() + 1)
  }

  expect loads(town) == loads(untouched) and outcome(edit town) == (48, 0, 0)
}

// Slab 4 is running, 5 is booked to follow it, and 6 is waiting for trucks.
fn three_for_cobalt() -> Town {
  var town = quiet_afternoon()
  for where_to in [plot(23, 13, 4, 3), plot(17, 3, 3, 4), plot(24, 8, 4, 4)] {
    _ = outline(edit town, where_to, only: cobalt)
  }

  run_to(edit town, at(14, 7))
  town
}

test "a slab that's waiting gets its bookings back from one that has only been booked since" {
  var town = three_for_cobalt()
  booked = forecast.chain_for(5, town)
  clear_at(edit town, 18, 4)
  expect forecast.chain_for(6, town).any(trip => booked.any(was => was.clashes_with(trip)))
  bring_back_each_way(edit town)
  expect forecast.chain_for(5, town) == booked
}

test "a pour that has set off with those trucks keeps them, and the slab is booked round it" {
  var town = three_for_cobalt()
  clear_at(edit town, 18, 4)
  run_to(edit town, at(14, 8))
  booked = forecast.chain_for(6, town)
  bring_back(edit town)
  expect forecast.chain_for(6, town) == booked and outcome(edit town, slab: 5) == (48, 0, 0)
}

test "a load that was going back before the clear isn't recalled" {
  var town = with_the_slab()
  run_to(edit town, at(14, 5))
  orders.set_plant(ours, amber, edit town)
  clear_the_slab(edit town)
  bring_back_each_way(edit town)
  expect outcome(edit town) == (48, 0, 8)
}

test "a slab whose plant has been cleared since is booked from another" {
  var town = with_the_slab(start: :at(at(16, 0)))
  clear_the_slab(edit town)
  clear_at(edit town, 30, 10)
  bring_back(edit town)
  expect outcome(edit town) == (48, 0, 0) and loads(town)[0] == (1, at(16, 0))
}

fn pour_brought_back_at(tick: Int) -> Town {
  var town = pour_at_14_45()
  clear_the_slab(edit town)
  run_to(edit town, tick)
  bring_back(edit town)
  town
}

fn pour_bars(truck: Int, town: Town) -> List<(Int, Int)> {
  board_layout.rows_in(town)[truck - 1].bars.filter_map(bar => if bar.leg == :pour {
    (town.now() + bar.from, town.now() + bar.to)
  } else {
    none
  })
}

// Truck 7 is two tiles from the pump.
test "trucks that had set off home turn round, and one goes on with the rest of its load" {
  var town = pour_brought_back_at(at(14, 48, 15))
  expect card(town).status.starts_with("Pouring until")
  expect pour_bars(7, town)[0] == (at(14, 50, 15), at(14, 54, 45))

  expect outcome(edit town) == (48, 0, 0) and loads(town)[2].0 == 8
  expect town.slab(ours).units[13..16].map(unit => (unit.truck, unit.placed_at))
    == [(7, at(14, 50, 15)), (7, at(14, 51, 45)), (7, at(14, 53, 15))]
}

// Truck 7 leaves at 14:46:15, and can be back in time from up to nine tiles away.
test "however long a pour was away, its card foresees the seams that it gets, and when it ends" {
  set_time_limit(3m)
  for tick in at(14, 45)..at(15, 15) {
    var town = pour_brought_back_at(tick)
    (shown, ends_at) = (card(town), forecast.chain_for(ours, town).last()?.last_unit_at())
    run_to_the_end(edit town)
    expect town.slab(ours).is_finished() and town.slab(ours).last_placed_at() == ends_at
    expect town.slab(ours).seams() == shown.links.count(link => link.has_seam)
    expect town.slab(ours).seams() == (if tick <= at(14, 55, 15) { 0 } else { 1 })
  }
}

test "a pour that comes back hours later gets a seam, and its record counts what went back" {
  var town = pour_at_14_45()
  poured = copy town.slab(ours).units
  clear_the_slab(edit town)
  run_to(edit town, town.now() + 3 * hour)
  bring_back(edit town)
  expect card(town).status.starts_with("Seam ahead") and town.sites[ours].returned == 11

  run_to_the_end(edit town)
  expect town.slab(ours).is_finished() and town.slab(ours).units[..13] == poured
  expect town.slab(ours).seams() == 1 and town.slab(ours).units[13].has_seam
}

// ## Other slabs

// Truck 8 has begun its second tile back, and would now be late for its next load.
test "a load isn't recalled if a pour that has set off since is counting on its truck" {
  var town = with_the_slab(only: cobalt)
  run_to(edit town, at(14, 45))
  other = outline(edit town, plot(24, 8, 4, 4), only: cobalt)
  clear_the_slab(edit town)
  run_to(edit town, at(14, 46, 30))
  booked = forecast.chain_for(other, town)
  expect town.is_running(other)

  bring_back(edit town)
  expect forecast.chain_for(other, town) == booked
  expect not town.works.loads[7].is_written_off and town.works.loads[8].is_written_off
  expect outcome(edit town, slab: other) == (64, 0, 8) and town.slab(ours).is_finished()
}

test "a slab gets its bookings back from one with a set time, if that can still start on time" {
  var town = with_the_slab(start: :at(at(16, 0)))
  booked = forecast.chain_for(ours, town)
  clear_the_slab(edit town)
  other = outline(edit town, plot(23, 13, 4, 3), start: :at(at(16, 0)))
  expect forecast.chain_for(other, town).any(trip => booked.any(was => was.clashes_with(trip)))

  bring_back(edit town)
  expect forecast.chain_for(ours, town) == booked
  expect card(town, slab: other).status == "Booked to start at 16:00"
}

test "after a change, a set start that has moved up isn't put back for a slab that's bare" {
  for cleared_at in [at(14, 0), at(14, 50)] {
    var town = with_the_slab(start: :at(at(15, 0)), only: amber)
    other = outline(edit town, plot(29, 13, 7, 3), start: :at(at(16, 0)), only: amber)
    run_to(edit town, cleared_at)
    expect card(town, slab: other).status.ends_with("asked for 16:00")
    clear_the_slab(edit town)
    expect card(town, slab: other).status == "Booked to start at 16:00"

    refit(edit town)
    run_to_the_end(edit town)
    expect town.slab(other).units[0].placed_at == at(16, 0)
    expect town.slab(ours).is_finished() and town.slab(ours).seams() == 0
  }
}

test "a begun pour takes its trucks back from a set start, where it would otherwise get a seam" {
  var town = with_the_slab(only: amber)
  other = outline(edit town, plot(29, 13, 7, 3), start: :held, only: amber)
  run_to(edit town, at(14, 30))
  choose_start(edit town, :at(at(15, 30)), slab: other)
  (booked, status) = (forecast.chain_for(ours, town), card(town, slab: other).status)
  clear_the_slab(edit town)
  expect card(town, slab: other).status == "Booked to start at 15:30"

  bring_back_each_way(edit town)
  expect forecast.chain_for(ours, town) == booked and card(town, slab: other).status == status
  expect outcome(edit town) == (48, 0, 0) and town.slab(other).seams() == 0
}

// ## Undoing at once

fn statuses(town: Town) -> List<Text> { [2, 3].map(id => card(town, slab: id).status) }

test "a pour gets back the trucks that a late one was booked when it was cleared" {
  var town = quiet_morning()
  run_to(edit town, at(10, 3))
  for (x, y) in [(22, 7), (20, 16)] { toggle(edit town, x, y) }
  run_to(edit town, at(10, 10))
  var untouched = copy town
  clear_at(edit town, 8, 18)
  bring_back(edit town)
  expect statuses(town) == ["Pouring until 11:31", "Seam ahead: a pause of 55 min"]

  run_to_the_end(edit town)
  run_to_the_end(edit untouched)
  expect town.slab(2).is_finished() and town.slab(2).seams() == 0
  expect [2, 3].all(id => town.slab(id) == untouched.slab(id))
}

test "a pour that the clear had spared a seam has it ahead again" {
  var town = quiet_morning()
  run_to(edit town, at(10, 12))
  toggle(edit town, 5, 15)
  was = statuses(town)
  clear_at(edit town, 16, 9)
  expect card(town, slab: 2).status.starts_with("Pouring until")

  bring_back(edit town)
  expect statuses(town) == was and was[0].starts_with("Seam ahead")
  expect was[1] == "Pouring until 12:17"
}

// The clear lets a set start move up onto the trucks of Car park 3.
fn set_start_behind_the_car_park() -> Town {
  var town = quiet_morning()
  run_to(edit town, at(10, 3))
  _ = outline(edit town, plot(16, 5, 2, 2), start: :at(at(10, 15)))
  run_to(edit town, at(10, 10))
  town
}

test "a set start that the clear had let move up goes back to what it was" {
  var town = set_start_behind_the_car_park()
  was = card(town).status
  clear_at(edit town, 16, 9)
  expect card(town).status != was

  bring_back(edit town)
  expect card(town, slab: 3).status == "Pouring until 12:17" and card(town).status == was
}

test "the ball and the switch don't spoil an undo at once, but a new road anywhere does" {
  for (is_road_drawn, car_park, start) in [(false, "12:17", "11:03"), (true, "12:28", "10:35")] {
    var world = world_of(set_start_behind_the_car_park())
    clear_at(edit world.town, 16, 9)
    if is_road_drawn {
      make(:road, edit world.town)
    } else {
      Stroke { tool: :ball, from: tile(10, 14).center(), to: tile(10, 14).center() }.apply(
        edit world
      )
      dispatcher.review(edit world.town)
      world.town.holds_new_slabs = true
    }

    var town = world.town
    bring_back(edit town)
    expect card(town).status == "Booked to start at {start}, asked for 10:15"
    expect card(town, slab: 3).status == "Pouring until {car_park}"
    run_to_the_end(edit town)
    expect [3, ours].all(id => town.slab(id).is_finished() and town.slab(id).seams() == 0)
  }
}

test "trees, a slab that's growing over and taps that do nothing don't spoil an undo at once" {
  var town = set_start_behind_the_car_park()
  town.sites[1].retired_at = town.now()
  (was, tree) = (copy town, town.land.tiles_with(:tree)[0])
  clear_along([tree, tile(8, 9), tile(16, 9)], edit town)
  dispatcher.review(edit town)
  clear_at(edit town, 16, 9)
  expect outline(edit town, plot(14, 9, 2, 2)) fails Refusal.no_room

  bring_back(edit town)
  expect town.works.diary == was.works.diary and town.sites.keys() == [2, 3, 4]
  expect town.land.at(tree) == :bare and town.land.at(tile(8, 9)) == :bare
  expect town.land.at(tile(16, 9)) == :built and not is_offered(town)
}

test "a second clear is undone to just where the first had left the pours" {
  var town = set_start_behind_the_car_park()
  clear_at(edit town, 8, 18)
  was = copy town
  clear_at(edit town, 16, 9)
  bring_back(edit town)
  expect town.works.diary == was.works.diary and town.sites == was.sites and not is_offered(town)
}

type Change = tick | road | closure | new_plant | no_plant | new_slab | order

fn make(change: Change, edit town: Town) {
  match change {
    :tick => run_to(edit town, town.now() + 1)
    :road => town.pave([tile(1, 7)])
    :closure => town.toggle_closure(tile(2, 7))
    :new_plant => town.build_plant(plot(22, 17, 4, 4))
    :no_plant => town.clear(tile(30, 10))
    :new_slab => _ = town.outline_slab(plot(23, 13, 2, 2), true)
    :order => orders.set_plant(5, cobalt, edit town)
  }

  dispatcher.review(edit town)
}

test "an undo takes back nothing else that's been done since the clear" (change: Change) {
  var town = with_the_slab(start: :at(at(15, 0)), only: amber)
  other = outline(edit town, plot(29, 13, 7, 3), start: :at(at(16, 0)), only: amber)
  clear_the_slab(edit town)
  make(change, edit town)
  was = copy town

  bring_back(edit town)
  expect town.now() == was.now() and town.plants == was.plants and town.trucks == was.trucks
  expect town.sites.size == was.sites.size + 1 and town.order_of(other) == was.order_of(other)
  expect town.land.tiles_with(:road) == was.land.tiles_with(:road)
  expect card(town, slab: other).status == "Booked to start at 16:00"
}

test "a drag that took a road or a plant is undone like one that came before a change" {
  for taken in [tile(2, 7), tile(30, 10)] {
    var town = with_the_slab(start: :at(at(15, 0)), only: amber)
    other = outline(edit town, plot(29, 13, 7, 3), start: :at(at(16, 0)), only: amber)
    clear_along([taken, tile(18, 4)], edit town)
    dispatcher.review(edit town)
    bring_back(edit town)
    expect town.land.at(taken) == :bare and town.trucks.size == town.plants.size * 5
    expect card(town, slab: other).status == "Booked to start at 16:00"
  }
}
