// Spare trucks are sent ahead of a late load.
import ../rules/timing { ticks_per_unit }
import ./board_layout
import ./dispatcher
import ./inspector { run_checked, run_to, run_to_the_end }
import ./plant
import ./player { amber, card, loads, ours, outcome, outline, place_plant, toggle, with_the_slab }
import ./samples { at, plot, quiet_afternoon, tile }
import ./town { Town }

// The opening town has two plants of its own.
const new_plant = 2

// The loads that began after `since`.
fn loads_after(since: Int, town: Town) -> List<(Int, Int)> {
  loads(town).filter(((_, placed_at)) => placed_at > since)
}

// The last unit was placed at 14:58:45, and truck 6 can't arrive until 15:43:45.
fn south_slab_with_late_load() -> Town {
  var town = quiet_afternoon()
  _ = outline(edit town, plot(23, 13, 4, 3))
  run_to(edit town, at(15, 0))
  toggle(edit town, 27, 16)
  expect card(town).status == "Seam ahead: a pause of 45 min"
  town
}

test "a plant that's placed by the pump sends a load ahead of the late one" {
  for placed_at in [at(15, 0), at(15, 7)] {
    var town = south_slab_with_late_load()
    run_to(edit town, placed_at)
    place_plant(edit town, plot(22, 17, 4, 4))
    expect card(town).status.starts_with("Pouring until")

    // Five of truck 6's units expire on the way.
    expect outcome(edit town) == (48, 0, 5) and town.sites[ours].returned == 5
    (truck, poured_at) = loads_after(at(15, 0), town)[0]
    expect plant.of_truck(truck) == new_plant and poured_at <= at(15, 18, 45)
  }
}

// The trucks that the board shows pouring, in order, and the units that each bar stands for.
fn pours_on_board(town: Town) -> List<(Int, Int)> {
  board_layout.rows_in(town)
    .flat_map(row => row.bars.filter(bar => bar.leg == :pour).map(bar => (bar, row.truck)))
    .sorted_by(((bar, _)) => bar.from)
    .map(((bar, truck)) => (truck, (bar.to - bar.from) / ticks_per_unit))
}

test "the card's links and the board show the new order at once" {
  var town = south_slab_with_late_load()
  place_plant(edit town, plot(22, 17, 4, 4))
  links = card(town).links[3..]
  expect links.map(link => (link.state, link.plant, link.has_seam)) == [
    (:booked, new_plant, false),
    (:rolling, 1, false),
    (:booked, new_plant, false),
    (:booked, new_plant, false),
  ]

  // Truck 8 is just leaving the pump.
  expect pours_on_board(town) == [(8, 0), (11, 8), (6, 3), (11, 8), (12, 5)]
}

test "a plant that's placed a minute too late mixes nothing extra" {
  var town = south_slab_with_late_load()
  run_to(edit town, at(15, 8))
  place_plant(edit town, plot(22, 17, 4, 4))
  expect card(town).status == "Seam ahead: a pause of 45 min"
  expect outcome(edit town) == (48, 1, 5) and town.sites[ours].returned == 5
  expect loads_after(at(15, 0), town)[0] == (6, at(15, 43, 45))
}

// Truck 8 places its last unit at 15:04:45, and the closure sends truck 9 the long way round.
fn north_slab_closed_at(tick: Int) -> Town {
  var town = with_the_slab()
  run_to(edit town, tick)
  toggle(edit town, 22, 7)
  town
}

test "an idle plant that's 17 tiles away bridges the pause, and the late load pours next" {
  var town = north_slab_closed_at(at(14, 50))
  expect outcome(edit town) == (48, 0, 0)
  later = loads_after(at(15, 5), town)
  expect plant.of_truck(later[0].0) == amber and later[0].1 <= at(15, 24, 45) and later[1].0 == 9
}

test "nothing is wasted if the road opens again, whether or not the spare truck has been loaded" {
  for opened_at in [at(14, 50), at(14, 52)] {
    var town = north_slab_closed_at(at(14, 50))
    run_to(edit town, opened_at)
    toggle(edit town, 22, 7)
    expect outcome(edit town) == (48, 0, 0)
  }
}

test "while nothing is late, no spare truck is sent" {
  var town = with_the_slab()
  expect outcome(edit town) == (48, 0, 0)
  trucks = [6, 7, 8, 9, 6, 7]
  expect loads_after(0, town)
    == List.filled_by(6, k => (trucks[k], at(14, 23, 15) + k * at(0, 15, 30)))
}

test "a pause of exactly 20 minutes is in time, and one that's a tick longer isn't tried for" {
  var in_time = north_slab_closed_at(at(14, 58, 30))
  expect outcome(edit in_time).1 == 0
  expect loads_after(at(15, 5), in_time)[0].1 == at(15, 24, 45)

  // After the later closure, the last of truck 9's units expires.
  for (closed_at, expired) in [(at(14, 58, 45), 0), (at(15, 0), 1)] {
    var town = north_slab_closed_at(closed_at)
    expect outcome(edit town) == (48, 1, expired) and town.sites[ours].returned == expired
    expect loads_after(at(15, 5), town)[0].0 == 9
  }
}

test "from when a seam is made, the slab's card says so, and how the pour is going" {
  var town = north_slab_closed_at(at(15, 0))
  run_to(edit town, at(15, 37, 30))
  expect card(town).status == "Seam ahead: a pause of 33 min"
  run_to(edit town, at(15, 37, 45))
  while not town.slab(ours).is_finished() {
    expect card(town).status == "1 seam so far. Pouring until 16:22"
    expect card(town).mood == :scarred
    run_checked(edit town, 1)
  }

  expect card(town).status == "1 seam"
}

test "a rescue takes the trucks and loading times of a slab that's waiting" {
  var town = with_the_slab()
  run_to(edit town, at(14, 50))
  waiting = outline(edit town, plot(6, 13, 8, 3))
  expect town.works.diary.trips.any(
    (_, trip) => trip.plant == amber and trip.load_at == at(14, 50, 15)
  )

  toggle(edit town, 22, 7)
  expect town.works.diary.trips.any(
    (_, trip) => trip.slab == ours and trip.load_at == at(14, 50, 15)
  )
  expect outcome(edit town) == (48, 0, 0)
  expect town.slab(waiting).is_finished() and town.slab(waiting).seams() == 0
}

test "a new road or a reopened one brings a spare truck that had no way to come" {
  for is_reopened in [true, false] {
    var town = with_the_slab()
    for y in [9, 13] { toggle(edit town, 5, y) }
    run_to(edit town, at(14, 50))
    toggle(edit town, 22, 7)
    run_to(edit town, at(14, 55))
    expect card(town).status == "Seam ahead: a pause of 23 min"

    if is_reopened {
      town.toggle_closure(tile(5, 9))
    } else {
      town.pave(tile(6, 10).path_to(tile(6, 8)))
    }

    dispatcher.review(edit town)
    expect card(town).status.starts_with("Pouring until") and outcome(edit town) == (48, 0, 0)
  }
}

// A slab of `load_count` loads, three tiles from its plant. The second load is sent 49 tiles round,
// and will come 51 minutes after the first is done, which is too long for one load to bridge.
fn long_way_round(load_count: Int) -> Town {
  var town = Town.new(0)
  town.build_plant(plot(1, 1, 4, 4))
  corners = [tile(6, 5), tile(0, 5), tile(0, 20), tile(10, 20), tile(10, 4), tile(6, 4)]
  for k in 1..corners.size { town.pave(corners[k - 1].path_to(corners[k])) }
  _ = town.outline_slab(plot(6, 6, 2, load_count), true)
  run_to(edit town, at(0, 16))
  toggle(edit town, 4, 5)
  town
}

test "a long pause is bridged by several loads" {
  var town = long_way_round(6)
  place_plant(edit town, plot(7, 0, 4, 4))
  run_to_the_end(edit town)
  bands = town.slab(1).bands()
  expect bands[..4].map(band => plant.of_truck(band.first.truck)) == [0, 1, 1, 0]
  expect town.slab(1).is_finished() and town.slab(1).seams() == 0

  // Only two of the late load's units are in time.
  expect town.works.returned == 6
}

test "a spare truck that fills the slab is sent, though all of the late load then goes back" {
  var town = long_way_round(2)
  place_plant(edit town, plot(7, 0, 4, 4))
  expect card(town, slab: 1).links.map(link => link.plant) == [0, 1]
  expect pours_on_board(town).map(((truck, _)) => truck) == [1, 6]
  run_to_the_end(edit town)
  expect town.slab(1).is_finished() and town.slab(1).seams() == 0 and town.works.returned == 8
}

// The last unit was placed at tick 0, so the next is needed by 80. A truck at the pump's own plant
// could just do that, and truck 1 comes at 82 with all that's lacking. It's free at 312.
fn rest_with_truck_promised_at(load_at: Int) -> Remainder {
  var diary = Diary.new()
  late = Trip { slab: 1, plant: 0, truck: 1, units: 8, load_at: -100, pour_at: 82, free_at: 312 }
  expect diary.add(late)
  diary.set_off(0)
  expect diary.add(Trip { ..late, slab: 2, load_at, pour_at: load_at + 36, free_at: 999 })
  carriers: List<Carrier> = [Carrier { truck: 6, plant: 1, drive: 0 }]
  Remainder {
    need: Need { slab: 1, units: 0, carriers, now: 43 },
    spares: carriers,
    diary,
    loads: [diary.trips[0]],
    room: 8,
    dry_at: 0,
  }
}

test "a rescue wastes no more than it must, and doesn't make a truck late for another slab" {
  rest = rest_with_truck_promised_at(320)
  expect bridge(rest.loads, rest)?.map(trip => (trip.truck, Int(trip.units), trip.pour_at))
    == [(6, 1, 80), (1, 7, 90)]

  promised = rest_with_truck_promised_at(319)
  expect bridge(promised.loads, promised) is none
}
