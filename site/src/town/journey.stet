// A truck's way to its pump: the route that it follows, the load that it waits for, and when it
// gets there. The drivers and the forecast both go by this.
import ../rules/timing { indefinitely, loading_time }
import ./route { Route }
import ./town { Town }
import ./truck { Truck }

// The route that a truck is following.
pub fn route_of(truck: Truck, town: Town) -> read Route? {
  if truck.job == :returning { return town.plants[truck.plant].route }
  (try town.site_of(truck)).route
}

// Whether a truck has a load that it's still to pour.
pub fn is_coming(truck: Truck, town: Town) -> Bool {
  truck.job is :loading | :delivering and town.works.loads[truck.number].is_usable(town.now())
}

// The truck that this one has pulled over for, until that one pours or turns back.
pub fn waits_for(truck: Truck, town: Town) -> read Truck? {
  trip = try truck.gives_way_to
  if not is_coming(truck, town) { return none }
  town.trucks.first_where(
    other => is_coming(other, town) and town.works.loads[other.number].trip == trip
  )
}

// When a truck joins the queue at its site, which is just behind any that it's giving way to.
pub fn arrival(truck: Truck, town: Town) -> Int {
  older = waits_for(truck, town) else return direct_arrival(truck, town)
  max(direct_arrival(truck, town), arrival(older, town) + 1)
}

// When a truck reaches its site, if there's no
pub fn direct_arrival(truck: Truck, town: Town) -> Int {
  if truck.job == :pouring { return truck.since }
  route = route_of(truck, town) else return indefinitely
  drive = truck.ticks_along(route) else return indefinitely
  if truck.job == :loading { return truck.since + loading_time + drive }

  // One that's waiting at the pump can pour at the next tick.
  town.now() + max(drive, 1)
}
