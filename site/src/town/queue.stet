// Trucks pour in the order that they come, unless an older load would expire in the queue and that
// would cost a seam. Then the fresher ones pull over, and let it go first.
import ../rules/timing { indefinitely, working_life }
import ./forecast
import ./orders
import ./town { Town }
import ./truck { Truck }

// The truck that this one has pulled over for, until that one pours or turns back.
pub fn waits_for(truck: Truck, town: Town) -> read Truck? {
  trip = try truck.gives_way_to
  if not is_coming(truck, town) { return none }
  town.trucks.first_where(
    other => is_coming(other, town) and town.works.loads[other.number].trip == trip
  )
}

fn is_coming(truck: Truck, town: Town) -> Bool {
  truck.job is :loading | :delivering and town.works.loads[truck.number].is_usable(town.now())
}

// Each order is tried on a copy of the town, and judged by what `rebook` makes of it. This has to
// come before the forecast, which writes off a load that won't get its turn in time.
pub fn let_older_loads_first(edit town: Town, rebook: fn(Town) -> Town) {
  for older in town.trucks.filter(truck => is_coming(truck, town)) {
    load = copy town.works.loads[older.number]
    ahead = fresher_ahead_of(older, town)
    if ahead.is_empty() or not is_losing_units(older, copy town) { continue }

    // As few give way as will do.
    var trial = copy town, best = rebook(town)
    for number in ahead.reversed() {
      for edit truck in trial.trucks {
        if truck.number == number { truck.gives_way_to = load.trip }
      }

      outcome = rebook(trial)
      if is_saved_by(older, outcome, best) { (town.trucks, best) = (trial.trucks, outcome) }
    }
  }
}

// Their numbers, in the order that they'll come.
fn fresher_ahead_of(older: Truck, town: Town) -> List<Int> {
  (load, arrives_at) = (town.works.loads[older.number], forecast.arrival(older, town))
  is_begun = town.works.slabs.get(load.slab)?.is_begun() == true
  if not is_begun or arrives_at > load.mixed_at + working_life { return [] }
  town.trucks
    .filter(
      truck => is_coming(truck, town)
        and town.works.loads[truck.number].slab == load.slab
        and town.works.loads[truck.number].mixed_at > load.mixed_at
        and forecast.arrival(truck, town) <= arrives_at
    )
    .sorted_by(truck => forecast.arrival(truck, town))
    .map(truck => truck.number)
}

fn is_losing_units(truck: Truck, take town: Town) -> Bool {
  forecast.update_slab(town.works.loads[truck.number].slab, edit town)
  units_in_time(truck, town) < town.works.loads[truck.number].units
}

fn units_in_time(truck: Truck, town: Town) -> Int {
  load = town.works.loads[truck.number]
  load.units_in_time(town.works.diary.trips[load.trip], town.now())
}

// Whether more of the older load is poured, that saves a seam, and no other running pour is harmed.
fn is_saved_by(older: Truck, town: Town, otherwise: Town) -> Bool {
  slab = town.works.loads[older.number].slab
  others = town.sites.keys().filter(id => id != slab and otherwise.is_running(id))
  units_in_time(older, town) > units_in_time(older, otherwise)
    and orders.seams_to_come(slab, town) < orders.seams_to_come(slab, otherwise)
    and not others.any(id => is_harmed(id, town, otherwise))
}

fn is_harmed(slab: Int, town: Town, otherwise: Town) -> Bool {
  orders.seams_to_come(slab, town) > orders.seams_to_come(slab, otherwise)
    or ends_at(slab, town) > ends_at(slab, otherwise)
    or town.works.units_on_the_way(slab) < otherwise.works.units_on_the_way(slab)
}

fn ends_at(slab: Int, town: Town) -> Int {
  if town.works.shortfall(slab) > 0 { return indefinitely }
  forecast.chain_for(slab, town).last()?.last_unit_at() else indefinitely
}
