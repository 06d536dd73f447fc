// The diary, laid out as the dispatcher's board: a row for each truck, over the next few hours.
import ../rules/diary { Trip }
import ../rules/timing { hour, indefinitely, loading_time, ticks_per_unit, washing_time }
import ./forecast
import ./town { Town }
import ./truck { Truck }

pub const span = 2 * hour + hour / 2

pub type Leg = load | drive | pour | wash | stuck

// `from` and `to` are in ticks from now, and are cut to fit the board.
pub data Bar { leg: Leg, slab: Int, from: Int, to: Int }

pub data Row { key truck: Int, plant: Int, bars: List<Bar> }

pub fn rows_in(town: Town) -> List<Row> {
  trips = town.works.diary.trips.values().sorted_by(trip => trip.load_at)
  town.trucks.sorted_by(truck => truck.number).map(truck => {
    bars =
      trips.filter(trip => trip.truck == truck.number).flat_map(trip => bars_of(trip, truck, town))
    Row { truck: truck.number, plant: truck.plant, bars }
  })
}

fn bars_of(trip: Trip, truck: Truck, town: Town) -> List<Bar> {
  legs_of(trip, truck, town).filter_map(((leg, start, end)) => {
    (from, to) = (max(start - town.now(), 0), min(end - town.now(), span))
    if from < to { Bar { leg, slab: trip.slab, from, to } } else { none }
  })
}

fn legs_of(trip: Trip, truck: Truck, town: Town) -> List<(Leg, Int, Int)> {
  if trip.free_at >= indefinitely { return [(:stuck, trip.load_at, trip.free_at)] }

  (leaves_at, back_at) = (trip.load_at + loading_time, trip.free_at - washing_time)
  var legs: List<(Leg, Int, Int)> = [
    (:load, trip.load_at, leaves_at),
    (:drive, leaves_at, back_at),
    (:wash, back_at, trip.free_at),
  ]
  if not trip.is_under_way or town.works.loads[trip.truck].is_usable(town.now()) {
    starts_at =
      trip.pour_at + (if trip.is_under_way { forecast.head_start(truck, town) } else { 0 })
    legs.push((:pour, starts_at, trip.pour_at + units_poured(trip, town) * ticks_per_unit))
  }

  legs
}

// A late load pours only what hasn't expired, and what a spare truck has left room for.
fn units_poured(trip: Trip, town: Town) -> Int {
  if not trip.is_under_way { return trip.units }
  if not town.sites.has(trip.slab) { return 0 }
  rest = forecast.chain_for(trip.slab, town)
    .first_where(other => other.truck == trip.truck and other.is_under_way)
  trip.units - town.works.loads[trip.truck].units + (rest?.units else 0)
}
