// Trucks pour in the order that they come, unless an older load would expire in the queue and that
// would cost a seam. Then the fresher ones pull over, and let it go first.
import ../rules/timing { working_life }
import ./forecast
import ./harm
import ./journey { arrival, is_coming }
import ./town { Town }
import ./truck { Truck }

// Each order is tried on a copy of the town, and judged by what `rebook` makes of it. This has to
// come before the forecast, which writes off a load that won't get its turn in time.
pub fn let_older_loads_first(edit town: Town, rebook: fn(Town) -> Town) {
  for older in town.trucks.filter(truck => is_coming(truck, town)) {
    load = copy town.works.loads[older.number]
    ahead = fresher_ahead_of(older, town)
    if ahead.is_empty() or not is_losing_units(older, copy town) { continue }

    // As few give way as will do.
    var trial = copy town, best = rebook(town)
    for number in ahead.reversed() {
      for edit truck in trial.trucks {
        if truck.number == number { truck.gives_way_to = load.trip }
      }

      outcome = rebook(trial)
      if is_saved_by(older, outcome, best) { (town.trucks, best) = (trial.trucks, outcome) }
    }
  }
}

// Their numbers, in the order that they'll come.
fn fresher_ahead_of(older: Truck, town: Town) -> List<Int> {
  (load, arrives_at) = (town.works.loads[older.number], arrival(older, town))
  is_begun = town.works.slabs.get(load.slab)?.is_begun() == true
  if not is_begun or arrives_at > load.mixed_at + working_life { return [] }
  town.trucks
    .filter(
      truck => is_coming(truck, town)
        and town.works.loads[truck.number].slab == load.slab
        and town.works.loads[truck.number].mixed_at > load.mixed_at
        and arrival(truck, town) <= arrives_at
    )
    .sorted_by(truck => arrival(truck, town))
    .map(truck => truck.number)
}

fn is_losing_units(truck: Truck, take town: Town) -> Bool {
  forecast.update_slab(town.works.loads[truck.number].slab, edit town)
  units_in_time(truck, town) < town.works.loads[truck.number].units
}

fn units_in_time(truck: Truck, town: Town) -> Int {
  load = town.works.loads[truck.number]
  load.units_in_time(town.works.diary.trips[load.trip], town.now())
}

// Whether more of the older load is poured, that saves a seam, and no other running pour is harmed.
fn is_saved_by(older: Truck, town: Town, otherwise: Town) -> Bool {
  slab = town.works.loads[older.number].slab
  others = town.sites.keys().filter(id => id != slab and otherwise.is_running(id))
  units_in_time(older, town) > units_in_time(older, otherwise)
    and forecast.seams_to_come(slab, town) < forecast.seams_to_come(slab, otherwise)
    and not harm.is_any_worse_off(others, town, otherwise)
}
