// What each driver does at each tick: load, drive, queue, pour, drive back and wash out.
import ../rules/timing { loading_time, ticks_per_unit, washing_time }
import ./forecast
import ./grid { Tile }
import ./journey
import ./town { Town }
import ./truck { Truck }

// Drivers go by where the others were when the tick began, so the order of the trucks is no matter.
pub fn step(edit town: Town) {
  traffic = copy town.trucks
  for i, before in traffic {
    var truck = before
    work(edit truck, edit town, traffic)
    town.trucks[i] = truck
  }

  load_trucks(edit town)
}

fn work(edit truck: Truck, edit town: Town, traffic: [Truck]) {
  elapsed = town.now() - truck.since
  match truck.job {
    :parked => return
    :loading => if elapsed >= loading_time { leave_plant(edit truck, edit town) }
    :delivering => deliver(edit truck, edit town, traffic)
    :pouring => if elapsed % ticks_per_unit == 0 and not town.works.pour(truck.number) {
      turn_back(edit truck, edit town)
      wash_if_home(edit truck, town)
    }
    :returning => drive_home(edit truck, town, traffic)
    :washing => if elapsed >= washing_time { wash_out(edit truck, edit town) }
  }
}

// A truck that isn't in its stall at its loading time misses that trip.
fn load_trucks(edit town: Town) {
  due = town.works.diary.trips.filter((_, trip) => trip.load_at == town.now())
  for id, trip in due {
    for edit truck in town.trucks {
      if truck.number == trip.truck and town.works.mix(id) { truck.begin(:loading, town.works.now) }
    }
  }
}

fn leave_plant(edit truck: Truck, edit town: Town) {
  truck.begin(:delivering, town.now())
  truck.behind = truck.tile
  try_pouring(edit truck, edit town)
}

fn deliver(edit truck: Truck, edit town: Town, traffic: [Truck]) {
  if not town.works.loads[truck.number].is_usable(town.now()) or town.site_of(truck) is none {
    turn_back(edit truck, edit town)
    drive_home(edit truck, town, traffic)
    return
  }

  truck.drive(way_on(truck, town, traffic))
  try_pouring(edit truck, edit town)
}

fn try_pouring(edit truck: Truck, edit town: Town) {
  site = town.site_of(truck) else return
  gate = site.gate() else return
  if not truck.is_at(gate) or town.is_pouring_at(site.id) { return }
  if forecast.must_wait_to_begin(site.id, town) or journey.waits_for(truck, town) is not none {
    return
  }

  since = town.now() - forecast.head_start(truck, town)
  if town.works.pour(truck.number) { truck.begin(:pouring, since) }
}

fn turn_back(edit truck: Truck, edit town: Town) {
  town.works.write_off(truck.number)
  truck.begin(:returning, town.now())
}

fn drive_home(edit truck: Truck, town: Town, traffic: [Truck]) {
  truck.drive(way_on(truck, town, traffic))
  wash_if_home(edit truck, town)
}

fn wash_if_home(edit truck: Truck, town: Town) {
  if truck.is_at(town.plants[truck.plant].gate()) { truck.begin(:washing, town.now()) }
}

fn wash_out(edit truck: Truck, edit town: Town) {
  load = town.works.loads[truck.number]
  town.plants[truck.plant].returned += load.units
  if edit town.sites.get(load.slab) is some(site) { site.returned += load.units }
  if edit town.cleared.get(load.slab) is some(site) { site.returned += load.units }
  town.works.wash_out(truck.number)
  truck.begin(:parked, town.now())
  truck.gives_way_to = none
}

// The tile that a truck may enter now, which is none if it has to wait.
fn way_on(truck: Truck, town: Town, traffic: [Truck]) -> Tile? {
  route = try journey.route_of(truck, town)
  next = try route.next_from(truck.tile, town.land)
  if not town.land.is_open(next) { return none }

  // One that's giving way leaves the pump clear.
  if next == route.goal and journey.waits_for(truck, town) is not none { return none }

  is_shut = route.steps_from(truck.tile) is none
  is_queue = traffic.any(
    other => other.next == next
      and other.number != truck.number
      and (is_ahead_for_site(other, truck, town)
        or (is_shut and other.is_held_up and other.behind == truck.tile))
  )
  if is_queue { none } else { next }
}

fn is_ahead_for_site(other: Truck, truck: Truck, town: Town) -> Bool {
  truck.job == :delivering
    and other.job is :delivering | :pouring
    and town.site_of(other)?.id == town.site_of(truck)?.id
    and not lets_by(other, truck, town)
}

fn lets_by(other: Truck, truck: Truck, town: Town) -> Bool {
  journey.waits_for(other, town) is not none
    and journey.arrival(truck, town) < journey.arrival(other, town)
}
