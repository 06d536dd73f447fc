// A slab is the record of its own pour: every unit in it, in the order that they were placed.
import ./timing { allowed_gap, curing_time, working_life }

// `trip` and `truck` say which load the unit came in. A seam lies just before a unit that has one.
pub data Unit { trip: Int, truck: Int, mixed_at: Int, placed_at: Int, has_seam: Bool }

pub type Slab { pub readonly volume: Size, pub readonly units: List<Unit> }
  claim @units.size <= @volume
  // Expired concrete is never poured.
  claim every unit in @units { unit.placed_at - unit.mixed_at <= working_life }
  // There's a seam exactly where the allowed gap was exceeded.
  claim every i in 0..@units.size {
    @units[i].has_seam == (i > 0 and @units[i].placed_at - @units[i - 1].placed_at > allowed_gap)
  }

// The units that one load left, which lie side by side.
pub data Band { first: Unit, units: Int, pause: Int }

pub fn Slab.new(volume: Size) -> Slab { Slab { volume, units: [] } }

pub fn Slab.is_begun(self) -> Bool { not @units.is_empty() }

pub fn Slab.is_finished(self) -> Bool { @units.size == @volume }

pub fn Slab.seams(self) -> Int { @units.count(unit => unit.has_seam) }

pub fn Slab.last_placed_at(self) -> Int? { @units.last()?.placed_at }

pub fn Slab.is_cured(self, now: Int) -> Bool {
  @is_finished() and @last_placed_at() is some(last) and now - last >= curing_time
}

// Adds one unit, unless the slab is full or the concrete has expired.
pub fn Slab.place(edit self, trip: Int, truck: Int, mixed_at: Int, now: Int) -> Bool {
  claim result == (old @units.size < @volume and now - mixed_at <= working_life)
  claim @volume == old @volume
  claim if not result { identical(self, old self) }

  // What's been poured is permanent, seams and all.
  claim if result {
    @units.size == old @units.size + 1 and @units[..@units.size - 1] == old @units
  }

  claim if result {
    unit = @units[@units.size - 1]
    (unit.trip, unit.truck, unit.mixed_at, unit.placed_at) == (trip, truck, mixed_at, now)
  }

  if @is_finished() or now - mixed_at > working_life { return false }
  has_seam = @units.last() is some(last) and now - last.placed_at > allowed_gap
  @units.push(Unit { trip, truck, mixed_at, placed_at: now, has_seam })
  true
}

// A new band begins with each load, and at a seam.
pub fn Slab.starts_band(self, i: Int) -> Bool {
  i == 0 or @units[i].has_seam or @units[i].trip != @units[i - 1].trip
}

// Of the first `count` units, those that don't follow straight on from one of the same load.
spec fn firsts_of_bands(units: [Unit], count: Int) -> [Unit] {
  range_list(0, count)
    .filter(i => not (i > 0 and units[i].trip == units[i - 1].trip and not units[i].has_seam))
    .map(i => units[i])
}

pub fn Slab.bands(self) -> List<Band> {
  // The bands cover the slab in order, and no seam is hidden inside one.
  claim result.sum(band => band.units) == @units.size
  claim every k, band in result {
    band.units > 0 and @units.get(result[..k].sum(earlier => earlier.units)) == band.first
  }

  claim result.count(band => band.first.has_seam) == @units.count(unit => unit.has_seam)

  // Each load has a band of its own, and only a seam splits one.
  claim result.map(band => band.first) == firsts_of_bands(@units, @units.size)

  var bands = List<Band>()
  for i, unit in @units {
    invariant bands.map(band => band.first) == firsts_of_bands(@units, i)

    if @starts_band(i) {
      pause = if i == 0 { 0 } else { unit.placed_at - @units[i - 1].placed_at }
      bands.push(Band { first: unit, units: 0, pause })
    }

    bands[bands.size - 1].units += 1
  }

  bands
}
