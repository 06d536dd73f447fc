import ../rules/works { Works }
import ./plant

fn need(units: Int, trucks: Int, minutes_away: Int, slab: Int = 0) -> Need {
  carriers =
    List.filled_by(trucks, truck => Carrier { truck, plant: 0, drive: minutes_away * minute })
  Need { slab, units, carriers, now: 0 }
}

fn works_with(trucks: Int) -> Works {
  var works = Works.new(0)
  for truck in 0..trucks { works.add_truck(truck, 0) }
  works
}

// Whether a truck is back in time for its next turn, if each load takes 10.5 minutes from its first
// unit to its last, and is followed by a pause of `pause` minutes.
fn can_keep_up(trucks: Int, minutes_away: Int, pause: Int) -> Bool {
  round_trip = 9 + minutes_away + 12 + minutes_away + 9
  round_trip * 2 <= trucks * (21 + pause * 2)
}

expect can_keep_up(plant.trucks_per_plant, steady_drive / minute, 10)
expect not can_keep_up(plant.trucks_per_plant, steady_drive / minute + 1, 10)

test "a chain has a trip for each drum, and one for what's left over" {
  chain = plan_pour(need(20, 4, 10), Diary.new()) else panic("no chain")
  expect chain.map(trip => Int(trip.units)) == [8, 8, 4]

  // It's 9 minutes to load, 10 to drive, 12 to pour, 10 to drive back and 9 to wash out.
  expect (chain[0].load_at, chain[0].pour_at, chain[0].free_at)
    == (1, 1 + 19 * minute, 1 + 50 * minute)
  expect pauses_in(chain[1..], chain[0].last_unit_at()) == [5 * minute, 5 * minute]
}

test "a pour isn't begun with too few trucks to keep it going" {
  expect plan_pour(need(80, 2, 10), Diary.new()) is none
  expect plan_pour(need(80, 3, 10), Diary.new()) is not none
  expect plan_pour(need(8, 0, 10), Diary.new()) is none
}

test "an idle plant takes on a pour just when its first truck is back in time to go again" {
  for trucks in 1..=5 {
    for minutes_away in 0..=39 {
      expect (plan_pour(need(96, trucks, minutes_away), Diary.new()) is not none)
        == can_keep_up(trucks, minutes_away, 10)
      expect plan_pour(need(trucks * 8, trucks, minutes_away), Diary.new()) is not none
    }
  }
}

test "a pour that has begun gets no more seams if its trucks can keep up at all" {
  for trucks in 1..=5 {
    for minutes_away in 0..=39 {
      // Its concrete lasts until the next load can come, or else it ran out long ago.
      for (dry_at, sure_seams) in [(hour, 0), (-hour, 1)] {
        chain =
          plan_rest(need(256, trucks, minutes_away), Diary.new(), dry_at) else panic("no chain")
        expect (seams_in(chain, dry_at) == sure_seams) == can_keep_up(trucks, minutes_away, 20)
      }
    }
  }
}

test "a pour that has begun is finished with whatever trucks there are" {
  chain = plan_rest(need(24, 1, 10), Diary.new(), 0) else panic("no chain")
  expect chain.size == 3 and seams_in(chain, 0) == 2
}

test "a pour that can't escape a seam goes on at once, unless waiting saves it a second one" {
  at_once = plan_rest(need(24, 3, 0), Diary.new(), -hour) else panic("no chain")
  expect at_once[0].load_at == 1 and seams_in(at_once, -hour) == 1

  // One truck can't keep up, and the other is away for an hour and a half.
  var diary = Diary.new()
  expect diary.add(Trip {
    slab: 1,
    plant: 1,
    truck: 1,
    units: 8,
    load_at: 0,
    pour_at: hour / 2,
    free_at: 90 * minute,
  })

  later = plan_rest(need(24, 2, 10), diary, -hour) else panic("no chain")
  expect later[0].load_at > hour / 2 and seams_in(later, -hour) == 1
}

test "a second pour waits until trucks are free" {
  var works = works_with(3)
  works.add_slab(0, 40)
  first = plan_pour(need(40, 3, 10), works.diary) else panic("no chain")
  expect works.book(0, first)
  second = plan_pour(need(40, 3, 10, slab: 1), works.diary) else panic("no chain")
  expect second[0].load_at >= first[2].free_at
}

type Few = Int where 1 <= it <= 6
type Volume = Int where 1 <= it <= 100
type MinutesAway = Int where 0 <= it <= 39

test "every chain that's proposed can be booked, and is steady" (
  trucks: Few,
  pours: [(Volume, MinutesAway); 4],
) {
  var works = works_with(trucks)
  for slab, (volume, minutes_away) in pours {
    works.add_slab(slab, volume)
    chain = plan_pour(need(volume, trucks, minutes_away, slab: slab), works.diary) else continue
    expect works.book(slab, chain)
    expect pauses_in(chain[1..], chain[0].last_unit_at()).all(pause => 0 < pause <= 10 * minute)
    expect chain.all(trip => trip.last_unit_at() <= trip.load_at + 60 * minute)
  }
}

// ## Set times

test "idle trucks start at the very tick that's set, or as soon as they can get there" {
  for (set_time, starts_at) in [(0, 1 + 19 * minute), (78, 78), (24 * hour, 24 * hour)] {
    chain = plan_pour_at(set_time, need(48, 5, 10), Diary.new()) else panic("no chain")
    expect chain[0].pour_at == starts_at and chain.all(trip => trip.wait == 0)
    expect pauses_in(chain[1..], chain[0].last_unit_at()) == List.filled(5, 5 * minute)
  }

  expect plan_pour_at(hour, need(80, 2, 10), Diary.new()) is none
}

test "a first load whose bay is taken is mixed early, unless it would then expire" {
  for (minutes_away, starts_at, wait) in [
    (10, 2 * hour, 4 * minute),
    (39, 2 * hour + 4 * minute, 0),
  ] {
    var works = works_with(2)
    works.add_slab(0, 8)
    first = plan_pour_at(2 * hour, need(8, 2, minutes_away), works.diary) else panic("no chain")
    expect works.book(0, first)
    second = plan_pour_at(2 * hour, need(8, 2, minutes_away), works.diary) else panic("no chain")
    expect (second[0].pour_at, Int(second[0].wait)) == (starts_at, wait)
  }
}

type Quarter = Int where 0 <= it <= 12

test "a pour with a set time is booked whenever idle trucks could do it, and is steady" (
  trucks: Few,
  pours: [(Volume, MinutesAway, Quarter); 5],
) {
  var works = works_with(trucks)
  for slab, (volume, minutes_away, quarter) in pours {
    works.add_slab(slab, volume)
    (wanted, set_time) = (need(volume, trucks, minutes_away, slab: slab), quarter * 15 * minute)
    plan = plan_pour_at(set_time, wanted, works.diary)
    expect (plan is none) == (plan_pour(wanted, Diary.new()) is none)
    chain = plan else continue
    expect works.book(slab, chain) and chain[0].pour_at >= set_time
    expect pauses_in(chain[1..], chain[0].last_unit_at()).all(pause => 0 < pause <= 10 * minute)
  }
}

type Away = Int where 0 <= it <= 200

// Each truck is away from the start, for so many minutes.
fn expect_no_sooner_start(away: [Int], wanted: Need, set_time: Int) {
  var diary = Diary.new()
  for truck, minutes in away {
    load_at = -hour - truck * 4 * minute
    trip = Trip {
      slab: 1,
      plant: 0,
      truck,
      units: 1,
      load_at,
      pour_at: load_at + 9 * minute,
      free_at: minutes * minute,
    }

    expect diary.add(trip)
  }

  chain = plan_pour_at(set_time, wanted, diary) else return
  for start in set_time..chain[0].pour_at - minute {
    for pause in [5 * minute, 7 * minute + 2, 10 * minute] {
      tried = chain_from(start, wanted, diary, Rhythm { pause, limit: 10 * minute })
      expect tried?.first()?.pour_at != start
    }
  }
}

test "while it waits for trucks to come back, trying every tick does no better, to within a minute" (
  away: [Away; 5],
  volume: Volume,
  minutes_away: MinutesAway,
  quarter: Quarter,
) {
  expect_no_sooner_start(
    away.map(minutes => Int(minutes)),
    need(volume, 5, minutes_away),
    quarter * 15 * minute,
  )
}
