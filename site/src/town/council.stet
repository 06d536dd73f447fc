// The council keeps the town busy. It orders slabs, retires its old ones, and digs up roads at the
// worst possible times.
import random { Rng }
import ../rules/order { Order }
import ../rules/timing { hour, minute }
import ./grid { Plot, Side, Tile }
import ./journey
import ./opening
import ./town { Town }

const most_slabs = 8
const farthest_site = 22

// A slab is in use for at least this long before it's retired.
const least_use = 2 * hour

pub data Council { is_active: Bool = true, orders_at: Int, digs_at: Int }

pub fn Council.new(now: Int) -> Council {
  Council { orders_at: now + 30 * minute, digs_at: now + 2 * hour + 30 * minute }
}

pub fn Council.step(edit self, edit town: Town, edit rng: Rng) {
  town.finish_roadworks()
  clear_overgrown(edit town)
  if not @is_active { return }

  if town.now() >= @orders_at {
    @orders_at = town.now() + rng.between(25, 50) * minute
    if has_trucks_to_spare(town) { order_slab(edit town, edit rng) }
  }

  if town.now() >= @digs_at and rng.choice(busy_roads(town)) is some(tile) {
    @digs_at = town.now() + rng.between(4, 7) * hour
    town.start_roadworks(tile, town.now() + rng.between(50, 100) * minute)
  }
}

// The council gives way to any slab that's waiting for trucks.
fn has_trucks_to_spare(town: Town) -> Bool {
  unfinished = town.sites.values()
    .filter(site => not town.slab(site.id).is_finished() and not is_put_off(site.id, town))
  unfinished.count(site => site.holdup is none) <= town.plants.size
    and not unfinished.any(site => site.holdup == :trucks_busy)
}

// A slab that the player has put off doesn't count toward any of the council's limits.
fn is_put_off(slab: Int, town: Town) -> Bool {
  match town.order_of(slab).start {
    :soon => false
    :held => true
    :at(tick) => town.now() < tick
  }
}

fn order_slab(edit town: Town, edit rng: Rng) {
  if own_slabs(town).size >= most_slabs { retire_oldest(edit town) }
  if own_slabs(town).size >= most_slabs { return }
  if find_room(town, edit rng) is some(plot) {
    _ = town.outline_slab(plot, false) catch e {
      panic("the room that was found is refused: {e.reason}")
    }
  } else {
    retire_oldest(edit town)
  }
}

fn own_slabs(town: Town) -> List<Int> {
  town.sites.filter_map(
    (id, site) => if site.is_players or site.retired_at is not none or is_put_off(id, town) {
      none
    } else {
      id
    }
  )
}

// The player's slabs are never retired.
fn retire_oldest(edit town: Town) {
  id = own_slabs(town).first_where(own => town.slab(own).is_cured(town.now() - least_use))
    else return
  town.sites[id].retired_at = town.now()
}

// Breaks up a slab once it's overgrown, and puts back the trees that were felled for it.
fn clear_overgrown(edit town: Town) {
  overgrown = town.sites.filter_map((id, site) => if site.overgrowth(F64(town.now())) == 1 {
    (id, site.plot)
  } else {
    none
  })

  for (id, plot) in overgrown {
    town.break_up(id)
    for tile in plot.grown().tiles() {
      is_clear = town.land.at(tile) == :bare
        and Side.all.all(side => town.land.at(tile.beside(side)) != :built)
      if is_clear and opening.is_wooded(tile) { town.set_cover(tile, :tree) }
    }
  }
}

// The largest of some plots that are picked at random, since a long pour is the best to watch.
fn find_room(town: Town, edit rng: Rng) -> Plot? {
  plots = List.filled_by(400, _ => {
    (width, height) = (rng.between(3, 7), rng.between(3, 6))
    Plot {
      left: rng.below(grid.columns - width),
      top: rng.between(1, grid.rows - height - 2),
      width,
      height,
    }
  })

  plots
    .filter(plot => town.land.can_build(plot) and is_well_served(plot, town))
    .max_by(plot => plot.width * plot.height)
}

fn is_well_served(plot: Plot, town: Town) -> Bool {
  plot.border()
      .count(tile => town.steps_to(tile, Order {}) is some(steps) and steps <= farthest_site)
    >= 3
}

// The roads that loaded trucks have still to drive, apart from those at gates.
fn busy_roads(town: Town) -> List<Tile> {
  if town.roadworks is not none { return [] }
  ahead = town.trucks.filter(truck => truck.job == :delivering).flat_map(truck => {
    route = journey.route_of(truck, town) else return []
    route.path_from(truck.next, town.land)
  })

  ahead.filter(
    tile => town.land.is_open(tile)
      and not is_near_gate(tile, town)
      and not town.trucks.any(truck => truck.next == tile)
  )
}

fn is_near_gate(tile: Tile, town: Town) -> Bool {
  around = Plot.between(tile, tile).grown()
  town.plants.any((_, plant) => around.has(plant.gate()))
    or town.sites.any(
      (id, site) => town.is_running(id) and site.gate() is some(gate) and around.has(gate)
    )
}
