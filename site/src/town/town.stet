// Everything that's been built, and a note of what has changed in it.
import ../rules/order { Order }
import ../rules/slab { Slab }
import ../rules/works { Works }
import ./grid { Plot, Tile }
import ./land { Cover, Land }
import ./plant { Plant, trucks_per_plant }
import ./site { Purpose, Site }
import ./truck { Truck }

part building, clearing, closures

pub table Refusal | reason: Str {
  no_room         | "That needs clear, dry ground."
  wrong_size      | "A slab has to be from 2 to 8 tiles each way."
  too_many_plants | "The town has as many plants as it can staff."
  trucks_out      | "That plant still has trucks out."
  truck_on_road   | "There's a truck on that road."
  roadworks       | "The council is still digging there. Draw a road round it."
  pour_begun      | "That pour has begun, so it can only be opened to any plant."
  bad_time        | "A start has to be at a quarter hour in the next 24 hours."
  no_such_plant   | "That plant has been cleared."
  built_over      | "Something has been built there."
}

// What has changed, as the dispatcher sees it. A road, a plant or an order bears on the `supply` of
// trucks to a slab. Anything else, such as a slab or a tree, is a lesser change to the `ground`.
pub type Change = nothing | ground | supply

// Only the town's own methods can change its `land`, so that each change is noted. `unsurveyed` is
// the greatest since the last survey, and `supply_changes` counts all of that kind, for the undo.
//
// `pumps_to_move` has the sites whose pumps needed moving at the last survey, but had a truck
// pouring at them. `cleared` has the sites that an undo would bring back, and `before_clear` is the
// whole town as that tap or drag found it.
pub type Town {
  pub works: Works,
  pub readonly land: Land = Land.new(),
  pub readonly houses: List<Plot> = [],
  pub plants: Map<Int, Plant> = Map(),
  pub sites: Map<Int, Site> = Map(),
  pub trucks: List<Truck> = [],
  pub readonly roadworks: Roadworks? = none,
  pub holds_new_slabs: Bool = false,
  pub next_site: Int = 1,
  unsurveyed: Change = :nothing,
  pub readonly supply_changes: Int = 0,
  pub pumps_to_move: List<Int> = [],
  pub cleared: Map<Int, Site> = Map(),
  pub before_clear: Frozen<Town>? = none,
}

pub fn Town.new(now: Int) -> Town { Town { works: Works.new(now) } }

pub fn Town.now(self) -> Int { @works.now }

pub fn Town.slab(self, site: Int) -> read Slab { @works.slabs[site] }

pub fn Town.order_of(self, site: Int) -> Order { @works.order_of(site) }

pub fn Town.site_at(self, tile: Tile) -> Int? {
  @sites.filter_map((id, site) => if site.plot.has(tile) { id } else { none }).first()
}

// The site that a truck's load was mixed for, if it's still there.
pub fn Town.site_of(self, truck: Truck) -> read Site? {
  @sites.get((try @works.loads.get(truck.number)).slab)
}

// A pour is running from when its first load is mixed, unless all that was mixed has been lost.
pub fn Town.is_running(self, site: Int) -> Bool {
  has_load = @works.loads.any((_, load) => load.slab == site and load.is_usable(@now()))
  not @slab(site).is_finished() and (@slab(site).is_begun() or has_load)
}

pub fn Town.is_pouring_at(self, site: Int) -> Bool {
  @trucks.any(truck => truck.job == :pouring and @site_of(truck)?.id == site)
}

// The number of tiles from the nearest plant that an order allows.
pub fn Town.steps_to(self, tile: Tile, given: Order) -> Int? {
  @plants
    .filter_map((id, built) => if given.allows_plant(id) {
      built.steps_to(tile, @land)
    } else {
      none
    })
    .min()
}

// ## Changes

pub fn Town.note(edit self, change: Change) {
  if Int(change) > Int(@unsurveyed) { @unsurveyed = change }
  if change == :supply { @supply_changes += 1 }
}

// The greatest change that's been noted since this was last called.
pub fn Town.take_change(edit self) -> Change { replace(edit @unsurveyed, :nothing) }

pub fn Town.set_cover(edit self, tile: Tile, cover: Cover) {
  @note(if @land.has_road(tile) or cover is :road | :closed_road { :supply } else { :ground })
  @land.set(tile, cover)
}
