// Watches a town from outside, for the rules that the proofs take the town's word for.
import ../rules/timing { hour, indefinitely, minute }
import ./dispatcher
import ./forecast
import ./grid { Side, Tile }
import ./planner
import ./plant { Plant }
import ./site { Site }
import ./town { Town }
import ./truck { Truck }

pub fn run_checked(edit town: Town, ticks: Int) {
  for _ in 0..ticks {
    before = copy town.trucks
    dispatcher.step(edit town)
    for i, truck in town.trucks { check_truck(before[i], truck, town) }
    for id, _ in town.sites { check_slab(id, town) }
    check_bookings(town)
  }
}

pub fn run_to(edit town: Town, tick: Int) { run_checked(edit town, tick - town.now()) }

// Each trip has to pour and end at the very ticks that were booked.
pub fn run_on_time(edit town: Town, ticks: Int) {
  for _ in 0..ticks {
    booked = town.works.diary.trips.filter((_, trip) => trip.is_under_way)
    run_checked(edit town, 1)
    for id, trip in booked {
      expect town.works.diary.trips.get(id)
        == (if town.now() < trip.free_at { some(trip) } else { none })
      is_at_pump = trip.pour_at <= town.now() < trip.pour_at + trip.units * 6
      expect town.trucks.any(truck => truck.number == trip.truck and truck.job == :pouring)
        == is_at_pump
    }
  }
}

// Runs until nothing more is booked, when each slab has to be finished, or truly say why it isn't.
pub fn run_to_the_end(edit town: Town) {
  var hours = 0
  while hours < 3 or town.works.diary.trips.any((_, trip) => trip.free_at < indefinitely) {
    run_checked(edit town, hour)
    hours += 1
    expect hours < 60
  }

  for id, site in town.sites {
    if not town.slab(id).is_finished() { expect is_true_holdup(site, town) }
  }
}

// This goes by all of the slab's roads, and not by the one that its pump is on.
fn is_true_holdup(site: Site, town: Town) -> Bool {
  has_road = site.plot.border().any(beside => town.land.has_road(beside))
  only = town.order_of(site.id).plant
  plants = town.plants.values().filter(built => only is none or only == built.id)
  nearest = site.plot.border().filter_map(beside => tiles_from_plant(beside, plants, town)).min()

  // A load is all poured in time from 39 tiles away, but to start on more than five loads, a
  // plant's trucks have to keep up.
  slab = town.slab(site.id)
  reach = if slab.is_begun() or slab.volume <= 5 * 8 { 39 } else { 36 }
  is_held = town.order_of(site.id).start == :held
  if is_held != (site.holdup == :held) { return false }
  match site.holdup else return false {
    :held => true
    :no_road => not has_road
    :no_plant => has_road and plants.is_empty()
    :cut_off => has_road and nearest is none and not plants.is_empty()
    :too_far => nearest is some(tiles) and tiles > reach
    // These are stuck for good, where a road has been taken away.
    :trucks_busy => nearest is some(tiles)
      and tiles <= (if plants.size == 1 { reach } else { 39 })
      and town.trucks.any(truck => truck.job != :parked)
  }
}

fn tiles_from_plant(to: Tile, plants: [Plant], town: Town) -> Int? {
  plants.filter_map(built => tiles_between(built.gate(), to, town)).min()
}

fn check_truck(was: Truck, truck: Truck, town: Town) {
  if truck.next != was.next {
    expect town.land.is_open(truck.next) and truck.tile.path_to(truck.next).size == 2
  }

  expect town.works.loads.has(truck.number) == (truck.job != :parked)
  if town.works.loads.get(truck.number) is some(load) {
    free_at = town.works.diary.trips[load.trip].free_at
    expect town.now() < free_at
    if free_at >= indefinitely and town.now() % minute == 1 { expect is_cut_off(truck, town) }
  }

  // A truck is loaded and washed out at its own plant, and is never loaded straight off the road.
  if not truck.is_on_road() { expect truck.is_at(town.plants[truck.plant].gate()) }
  if truck.job is :parked | :loading and was.job is not :parked | :loading {
    expect was.job == :washing and town.now() - was.since == 9 * minute
  }

  if truck.job == :pouring and town.site_of(truck) is some(site) {
    expect site.gate() == truck.tile
    expect town.trucks.count(other => other.job == :pouring and town.site_of(other)?.id == site.id)
      == 1
  }
}

// Whether some part of the way that a truck still has to go isn't open.
fn is_cut_off(truck: Truck, town: Town) -> Bool {
  home = town.plants[truck.plant].gate()
  if tiles_between(truck.next, home, town) is none { return true }
  site = town.site_of(truck) else return false
  tiles_between(truck.next, site.gate() else return true, town) is none
}

fn check_slab(id: Int, town: Town) {
  (site, slab) = (town.sites[id], town.slab(id))

  // Nothing is booked or on its way to a slab that's held, or from a plant that's ruled out.
  given = town.order_of(id)
  for _, trip in town.works.diary.trips {
    if trip.slab != id or (trip.is_under_way and town.works.loads[trip.truck].is_written_off) {
      continue
    }

    expect given.start != :held and (given.plant is none or given.plant == trip.plant)
  }

  // No load is booked that the slab has no room for, unless it'll all be poured and saves a seam.
  booked = town.works.diary.units_booked(id, town.now())
  if booked > 0 and slab.units.size + town.works.units_on_the_way(id) + booked > slab.volume {
    chain = forecast.chain_for(id, town)
    dry_at = slab.last_placed_at() else panic("a bare slab is overbooked")
    out = forecast.trips_to_come(id, town).filter(trip => trip.is_under_way)
    expect chain.sum(trip => if trip.is_under_way { 0 } else { Int(trip.units) }) == booked
    expect planner.seams_in(chain, dry_at) < planner.seams_in(out, dry_at)
  }

  if slab.last_placed_at() != town.now() { return }

  // The unit came from a truck that's standing beside this slab.
  from = slab.units[slab.units.size - 1].truck
  truck = town.trucks.first_where(each_truck => each_truck.number == from) else panic("no truck")
  expect truck.job == :pouring and truck.progress == 0 and site.plot.border().has(truck.tile)

  // Each of the bookings that a pour starts on allows for the roads as they are.
  if slab.units.size > 1 { return }
  for _, trip in town.works.diary.trips {
    if trip.slab != id or trip.is_under_way { continue }
    expect tiles_between(town.plants[trip.plant].gate(), truck.tile, town)
        .map(tiles => (9 + tiles) * minute)
      == trip.pour_at - trip.load_at
  }
}

fn check_bookings(town: Town) {
  expect town.works.fleet == Map.of(town.trucks, truck => (truck.number, truck.plant))

  // No loading time is ever missed, since a late truck's bookings are moved in good time.
  expect town.works.diary.trips.all((_, trip) => trip.is_under_way or trip.load_at > town.now())
}

// The length of the shortest drive over open roads, found without Route.
fn tiles_between(from: Tile, to: Tile, town: Town) -> Int? {
  var seen = Set<Tile>(), edge: List<Tile> = [from], tiles = 0
  while not edge.is_empty() {
    var next = List<Tile>()
    for tile in edge {
      if not town.land.is_open(tile) or seen.has(tile) { continue }
      if tile == to { return tiles }
      seen.add(tile)
      next.extend(Side.all.map(side => tile.beside(side)))
    }

    edge = next
    tiles += 1
  }

  none
}
