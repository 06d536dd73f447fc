// These play the opening town roughly, and check it from outside at every tick.
import ../rules/timing { hour, minute }
import ./dispatcher
import ./samples { plot, tile }

type X = Int where -1 <= it <= 36
type Y = Int where -1 <= it <= 24
type Length = Int where 1 <= it <= 6
type Pick = Int where 0 <= it < 200
type Minutes = Int where 0 <= it <= 45

// A Pick chooses one of the roads, since a random tile seldom has one.
type Move =
  | outline(Pick, Length, Length)
  | toggle(Pick)
  | dig_up(Pick)
  | pave(Pick, X, Y)
  | build_plant(X, Y)
  | clear(X, Y)

fn road(pick: Pick, town: Town) -> Tile {
  roads = town.land.tiles_with(:road) + town.land.tiles_with(:closed_road)
  roads[pick * 7 % roads.size]
}

fn make(move: Move, edit town: Town) {
  match move {
    :outline(pick, width, height) => {
      beside = road(pick, town)
      _ = town.outline_slab(plot(beside.x + 1, beside.y + 1, width, height), true)
    }
    :toggle(pick) => town.toggle_closure(road(pick, town))
    :dig_up(pick) => town.clear(road(pick, town))
    :pave(pick, x, y) => town.land.pave(road(pick, town).path_to(tile(x, y)))
    :build_plant(x, y) => town.build_plant(plant.lot_around(tile(x, y)))
    :clear(x, y) => town.clear(tile(x, y))
  }
}

fn run_checked(edit town: Town, ticks: Int) {
  for _ in 0..ticks {
    before = copy town.trucks
    dispatcher.step(edit town)
    for i, truck in town.trucks {
      if truck.next != before[i].next {
        expect town.land.is_open(truck.next) and truck.tile.path_to(truck.next).size == 2
      }

      expect town.works.loads.has(truck.number) == (truck.job != :parked)
      expect truck.job == :parked or town.works.diary.trips.has(town.works.loads[truck.number].trip)
      if truck.job == :pouring and town.site_of(truck) is some(site) {
        expect site.gate() == truck.tile
        expect town.trucks.count(
          other => other.job == :pouring and town.site_of(other)?.id == site.id
        ) == 1
      }
    }

    for id, _ in town.sites { expect town.works.shortfall(id) >= 0 }
  }
}

fn busy_town() -> Town {
  var town = new_town(0)
  for outline in [plot(7, 8, 5, 4), plot(15, 12, 4, 4), plot(24, 9, 4, 5), plot(8, 17, 4, 4)] {
    _ = town.outline_slab(outline, false) catch e { panic("{e.reason}") }
  }

  town
}

test "the opening town pours four slabs at once without a seam or a wasted load" {
  var town = busy_town()
  run_checked(edit town, 9 * hour)
  expect town.works.slabs.all((_, slab) => slab.is_finished() and slab.seams() == 0)
  expect town.works.mixed == 288 and town.works.placed() == 288
}

test "whatever the player does, trucks keep to open roads, and every pour that can be is finished" (
  moves: [(Move, Minutes); 10],
) {
  set_time_limit(3m)
  var town = busy_town()
  for (move, minutes) in moves {
    _ = make(move, edit town) catch _ {}
    run_checked(edit town, minutes * minute)
  }

  for closed in town.land.tiles_with(:closed_road) { town.toggle_closure(closed) }
  var hours = 0
  while hours < 3
      or town.sites.any((id, site) => not town.slab(id).is_finished() and site.holdup is none) {
    run_checked(edit town, hour)
    hours += 1
    expect hours < 60
  }

  expect town.sites.all((id, site) => town.slab(id).is_finished() or site.holdup is not none)
}
