// Everything that's been built, and the ways to build more or clear it away.
import ../rules/order { Order }
import ../rules/slab { Slab }
import ../rules/works { Works }
import ./grid { Plot, Tile }
import ./land { Cover, Land }
import ./plant { Plant, trucks_per_plant }
import ./site { Purpose, Site }
import ./truck { Truck }

pub table Refusal | reason: Str {
  no_room         | "That needs clear, dry ground."
  wrong_size      | "A slab has to be from 2 to 8 tiles each way."
  too_many_plants | "The town has as many plants as it can staff."
  trucks_out      | "That plant still has trucks out."
  truck_on_road   | "There's a truck on that road."
  roadworks       | "The council is still digging there. Draw a road round it."
  pour_begun      | "That pour has begun, so it can only be opened to any plant."
  bad_time        | "A start has to be at a quarter hour in the next 24 hours."
  no_such_plant   | "That plant has been cleared."
  built_over      | "Something has been built there."
}

// What has changed, as the dispatcher sees it. A road, a plant or an order bears on the `supply` of
// trucks to a slab. Anything else is only a change to the `ground`, such as a slab or a tree.
pub type Change = nothing | ground | supply

// A road that the council has closed, which nobody else can open.
pub data Roadworks { tile: Tile, since: Int, until: Int }

// Only the town's own methods can change its `land`, so that each change is noted. `unsurveyed` is
// the greatest since the last survey, and `supply_changes` counts all of that kind, for the undo.
//
// `pumps_to_move` has the sites whose pumps needed moving at the last survey, but had a truck
// pouring at them. `cleared` has the sites that an undo would bring back, and `before_clear` is the
// whole town as that tap or drag found it.
pub type Town {
  pub works: Works,
  pub readonly land: Land = Land.new(),
  pub readonly houses: List<Plot> = [],
  pub plants: Map<Int, Plant> = Map(),
  pub sites: Map<Int, Site> = Map(),
  pub trucks: List<Truck> = [],
  pub readonly roadworks: Roadworks? = none,
  pub holds_new_slabs: Bool = false,
  pub next_site: Int = 1,
  unsurveyed: Change = :nothing,
  pub readonly supply_changes: Int = 0,
  pub pumps_to_move: List<Int> = [],
  pub cleared: Map<Int, Site> = Map(),
  pub before_clear: Frozen<Town>? = none,
}

pub fn Town.new(now: Int) -> Town { Town { works: Works.new(now) } }

pub fn Town.now(self) -> Int { @works.now }

pub fn Town.slab(self, site: Int) -> read Slab { @works.slabs[site] }

pub fn Town.order_of(self, site: Int) -> Order { @works.order_of(site) }

pub fn Town.site_at(self, tile: Tile) -> Int? {
  @sites.filter_map((id, site) => if site.plot.has(tile) { id } else { none }).first()
}

// The site that a truck's load was mixed for, if it's still there.
pub fn Town.site_of(self, truck: Truck) -> read Site? {
  @sites.get((try @works.loads.get(truck.number)).slab)
}

// A pour is running from when its first load is mixed, unless all that was mixed has been lost.
pub fn Town.is_running(self, site: Int) -> Bool {
  has_load = @works.loads.any((_, load) => load.slab == site and load.is_usable(@now()))
  not @slab(site).is_finished() and (@slab(site).is_begun() or has_load)
}

pub fn Town.is_pouring_at(self, site: Int) -> Bool {
  @trucks.any(truck => truck.job == :pouring and @site_of(truck)?.id == site)
}

// The number of tiles from the nearest plant that an order allows.
pub fn Town.steps_to(self, tile: Tile, given: Order) -> Int? {
  @plants
    .filter_map((id, built) => if given.allows_plant(id) {
      built.steps_to(tile, @land)
    } else {
      none
    })
    .min()
}

// ## Changes

pub fn Town.note(edit self, change: Change) {
  if Int(change) > Int(@unsurveyed) { @unsurveyed = change }
  if change == :supply { @supply_changes += 1 }
}

// The greatest change that's been noted since this was last called.
pub fn Town.take_change(edit self) -> Change { replace(edit @unsurveyed, :nothing) }

pub fn Town.set_cover(edit self, tile: Tile, cover: Cover) {
  @note(if @land.has_road(tile) or cover is :road | :closed_road { :supply } else { :ground })
  @land.set(tile, cover)
}

// Takes on a land that has the same roads, and loses any slab that doesn't stand on it. This alone
// isn't noted, so no pour is booked again for it.
pub fn Town.swap_land(edit self, take ground: Land) {
  @land = ground
  for id in @sites.keys() {
    if @land.can_build(@sites[id].plot) { @remove_site(id) }
  }
}

// ## Building

// Lays a road wherever the path is free. A road that's closed stays closed.
pub fn Town.pave(edit self, path: [Tile]) {
  for tile in path {
    if @land.at(tile) is :bare | :tree { @set_cover(tile, :road) }
  }
}

pub fn Town.build_house(edit self, plot: Plot) {
  @houses.push(plot)
  @land.fill(plot, :built)
  @note(:ground)
}

pub fn Town.build_plant(edit self, plot: Plot) {
  id = List.filled_by(plant.names.size, k => k).first_where(k => not @plants.has(k))
    else fail Refusal.too_many_plants
  if not @land.can_build(plot) { fail Refusal.no_room }
  facing = plant.best_facing(plot, @land) else fail Refusal.no_room
  gate = plant.gate_of(plot, facing)
  @land.build_on(plot)
  @pave([gate])
  @plants[id] = Plant.new(id, plot, facing, @land)
  @note(:supply)
  for stall in 0..trucks_per_plant {
    number = plant.truck_number(id, stall)
    @works.add_truck(number, id)
    @trucks.push(Truck { number, plant: id, stall, behind: gate, tile: gate, next: gate })
  }
}

pub fn Town.outline_slab(edit self, plot: Plot, is_players: Bool) -> Int {
  if not site.is_slab_sized(plot) { fail Refusal.wrong_size }
  if not @land.can_build(plot) { fail Refusal.no_room }
  id = @next_site
  @next_site += 1
  @land.build_on(plot)
  @sites[id] = Site { id, plot, purpose: Purpose.all[(id - 1) % Purpose.all.size], is_players }
  @works.add_slab(id, site.volume_of(plot))
  @note(:ground)
  if is_players and @holds_new_slabs and not @works.set_order(id, Order { start: :held }) {
    panic("a new slab can't be held")
  }

  id
}

// ## Closures

pub fn Town.toggle_closure(edit self, tile: Tile) {
  if @roadworks?.tile == tile { fail Refusal.roadworks }
  match @land.at(tile) {
    :road => @set_cover(tile, :closed_road)
    :closed_road => @set_cover(tile, :road)
    else => return
  }
}

pub fn Town.start_roadworks(edit self, tile: Tile, until: Int) {
  @set_cover(tile, :closed_road)
  @roadworks = Roadworks { tile, since: @now(), until }
}

// Opens the road again, if it's time.
pub fn Town.finish_roadworks(edit self) {
  if @roadworks is some(roadworks) and @now() >= roadworks.until {
    @set_cover(roadworks.tile, :road)
    @roadworks = none
  }
}

// ## Clearing

// Takes away the slab, plant, road or tree that's on a tile. Houses stay.
pub fn Town.clear(edit self, tile: Tile) {
  if @roadworks?.tile == tile { fail Refusal.roadworks }
  if @site_at(tile) is some(id) {
    @break_up(id)
  } else if @plants.values().first_where(built => built.plot.has(tile)) is some(found) {
    @pull_down(found)
  } else if @land.at(tile) != :built {
    is_in_use = @trucks.any(
      truck => truck.job is not :parked | :washing and (truck.tile == tile or truck.next == tile)
    )
    if is_in_use { fail Refusal.truck_on_road }
    @set_cover(tile, :bare)
  }
}

// The ledger holds on to a slab that `is_kept`, so that it can be put back.
pub fn Town.break_up(edit self, id: Int, is_kept: Bool = false) {
  @land.fill(@sites[id].plot, :bare)
  @remove_site(id, is_kept: is_kept)
  @note(:ground)
}

fn Town.remove_site(edit self, id: Int, is_kept: Bool = false) {
  @sites.retain((other, _) => other != id)
  @works.break_up(id, is_kept: is_kept)
}

pub fn Town.put_back(edit self, kept: Site) {
  @land.build_on(kept.plot)
  @works.bring_back(kept.id)
  @note(:ground)

  // The dispatcher and the council both take the oldest first.
  @sites = Map.of((@sites.values() + [kept]).sorted_by(site => site.id), site => (site.id, site))
}

fn Town.pull_down(edit self, doomed: Plant) {
  if not @works.remove_plant(doomed.id) { fail Refusal.trucks_out }
  @land.fill(doomed.plot, :bare)
  @trucks.retain(truck => truck.plant != doomed.id)
  @plants.retain((id, _) => id != doomed.id)
  @note(:supply)
}
