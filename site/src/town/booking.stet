// Books one slab's trips, round whatever else is in the diary. The dispatcher gives each its turn.
import ../rules/diary { Diary, Trip }
import ../rules/timing { indefinitely, ticks_per_tile }
import ./forecast
import ./planner { Carrier, Need }
import ./rescue { Remainder }
import ./site { Holdup }
import ./town { Town }

// Whether a slab has lost a load or a booking, or has a booking that the roads no longer fit.
pub fn is_strained(slab: Int, town: Town) -> Bool {
  town.works.shortfall(slab) > 0
    or town.works.diary.trips.any(
      (_, trip) => trip.slab == slab and not trip.is_under_way and not fits_roads(trip, town)
    )
}

fn fits_roads(trip: Trip, town: Town) -> Bool {
  drive_time(trip.plant, trip.slab, town) == trip.drive()
}

// Books a slab that isn't running afresh, as its order says.
pub fn book_pour(slab: Int, edit town: Town) {
  town.works.cancel(slab)
  need = need_of(slab, town)
  proposal = match town.order_of(slab).start {
    :soon => planner.plan_pour(need, town.works.diary)
    :held => none
    :at(tick) => planner.plan_pour_at(tick, need, town.works.diary)
  }

  settle(need, proposal, edit town)
}

// Says whether the chain still suits the slab and the roads, and its trucks are still free.
pub fn book_as_before(slab: Int, chain: [Trip], edit town: Town) -> Bool {
  town.works.cancel(slab)
  is_booked = chain.all(trip => fits_roads(trip, town)) and town.works.book(slab, chain)
  if is_booked { town.sites[slab].holdup = none }
  is_booked
}

// Books again what a running pour has still to have mixed.
pub fn book_rest(slab: Int, edit town: Town) {
  if not town.slab(slab).is_begun() { return book_rest_of_bare(slab, edit town) }
  booked = rescue.bookings_in(forecast.chain_for(slab, town)).filter(trip => fits_roads(trip, town))
  rest = unbook(slab, edit town)
  book_plan(rest, rescue.plan_again(booked, rest), edit town)
}

// Sends spare trucks ahead of a late load, and says whether that saved a seam.
pub fn save_seam(slab: Int, edit town: Town) -> Bool {
  seams = forecast.seams_ahead(slab, town)
  if seams == 0 or town.works.shortfall(slab) > 0 { return false }

  // The search is made on a copy, so that nothing is disturbed if it fails.
  var trial = copy town
  plan = rescue.bridge(forecast.chain_for(slab, town), unbook(slab, edit trial)) else return false
  book_plan(unbook(slab, edit town), plan, edit town)
  forecast.seams_ahead(slab, town) < seams
}

// Cancels a begun slab's bookings, and returns what there is to plan with.
fn unbook(slab: Int, edit town: Town) -> Remainder {
  town.works.cancel(slab)
  forecast.update_slab(slab, edit town)
  Remainder {
    need: need_of(slab, town),
    spares: trucks_for(slab, town).filter(carrier => not is_stranded(carrier.truck, town)),
    diary: town.works.diary,
    loads: forecast.trips_to_come(slab, town),
    room: town.slab(slab).volume - town.slab(slab).units.size,
    dry_at: town.slab(slab).last_placed_at() else panic("the slab is bare"),
  }
}

fn book_plan(rest: Remainder, plan: List<Trip>?, edit town: Town) {
  settle(rest.need, plan.map(chain => rescue.bookings_in(chain)), edit town)
  forecast.update_slab(rest.need.slab, edit town)
}

fn book_rest_of_bare(slab: Int, edit town: Town) {
  fallback = sound_bookings(slab, town)

  // A load from far away may be mixed before the first one is. A set start doesn't wait for it.
  is_first_to_come = forecast.chain_for(slab, town).first()?.is_under_way == false
  if town.order_of(slab).set_time() is not none and is_first_to_come and fallback is not none {
    return
  }

  town.works.cancel(slab)
  dry_at =
    forecast.chain_for(slab, town).last()?.last_unit_at() else return book_pour(slab, edit town)

  need = need_of(slab, town)
  var proposal = planner.plan_rest(need, town.works.diary, dry_at)
  follows_on = proposal is some(chain) and planner.seams_in(chain, dry_at) == 0

  // It would rather lose the loads that are out, and start afresh.
  if not follows_on { proposal = none }

  // The planner picks one load at a time, and can miss a chain as good as the old one.
  if fallback?.sum(trip => Int(trip.units)) == need.units {
    if not follows_on or forecast.is_seam_ahead(slab, town) { proposal = fallback }
  }

  settle(need, proposal, edit town)
}

// A slab's bookings, if they'd finish it with no seam, and with none of their trucks in a queue.
fn sound_bookings(slab: Int, town: Town) -> List<Trip>? {
  if is_strained(slab, town) or forecast.is_seam_ahead(slab, town) { return none }
  chain = forecast.chain_for(slab, town)
  for k in 1..chain.size {
    is_queued = chain[k].pour_at < planner.next_turn_after(chain[k - 1])
    if is_queued and not (chain[k].is_under_way and chain[k - 1].is_under_way) { return none }
  }

  chain.filter(trip => not trip.is_under_way)
}

fn settle(need: Need, proposal: List<Trip>?, edit town: Town) {
  if proposal is some(chain) {
    if not town.works.book(need.slab, chain) {
      panic("the planner proposed a chain that can't be booked")
    }

    town.sites[need.slab].holdup = none
  } else {
    town.sites[need.slab].holdup = holdup_of(need, town)
  }
}

fn need_of(slab: Int, town: Town) -> Need {
  carriers = carriers_for(slab, town).filter(carrier => not is_stranded(carrier.truck, town))
  Need { slab, units: town.works.shortfall(slab), carriers, now: town.now() }
}

// The trucks whose plants are near enough to a slab.
fn carriers_for(slab: Int, town: Town) -> List<Carrier> {
  trucks_for(slab, town).filter(carrier => carrier.drive <= planner.longest_drive)
}

// The trucks that a slab's order allows, and that have an open way to it, however long.
fn trucks_for(slab: Int, town: Town) -> List<Carrier> {
  town.trucks.filter_map(truck => {
    if not town.order_of(slab).allows_plant(truck.plant) { return none }
    drive = try drive_time(truck.plant, slab, town)
    Carrier { truck: truck.number, plant: truck.plant, drive }
  })
}

fn drive_time(plant: Int, slab: Int, town: Town) -> Int? {
  gate = try town.sites[slab].gate()
  (try town.plants[plant].steps_to(gate, town.land)) * ticks_per_tile
}

fn is_stranded(truck: Int, town: Town) -> Bool {
  town.works.diary.trips.any((_, trip) => trip.truck == truck and trip.free_at >= indefinitely)
}

fn holdup_of(need: Need, town: Town) -> Holdup {
  order = town.order_of(need.slab)
  if order.start == :held { return :held }
  gate = town.sites[need.slab].gate() else return :no_road
  if not town.plants.any((id, _) => order.allows_plant(id)) { return :no_plant }
  if town.steps_to(gate, order) is none { return :cut_off }

  // It's only the trucks' fault if they could do the job when they were all at home.
  at_best = Need { ..need, carriers: carriers_for(need.slab, town) }
  could_be_done = if town.slab(need.slab).is_begun() {
    not at_best.carriers.is_empty()
  } else {
    planner.plan_pour(at_best, Diary.new()) is not none
  }

  if could_be_done { :trucks_busy } else { :too_far }
}
