// Takes things out of the town, and puts a slab back. What can be undone is up to undo.stet.
part of town

// Takes away the slab, plant, road or tree that's on a tile. Houses stay.
pub fn Town.clear(edit self, tile: Tile) {
  if @roadworks?.tile == tile { fail Refusal.roadworks }
  if @site_at(tile) is some(id) {
    @break_up(id)
  } else if @plants.values().first_where(built => built.plot.has(tile)) is some(found) {
    @pull_down(found)
  } else if @land.at(tile) != :built {
    is_in_use = @trucks.any(
      truck => truck.job is not :parked | :washing and (truck.tile == tile or truck.next == tile)
    )
    if is_in_use { fail Refusal.truck_on_road }
    @set_cover(tile, :bare)
  }
}

// The ledger holds on to a slab that `is_kept`, so that it can be put back.
pub fn Town.break_up(edit self, id: Int, is_kept: Bool = false) {
  @land.fill(@sites[id].plot, :bare)
  @remove_site(id, is_kept: is_kept)
  @note(:ground)
}

fn Town.remove_site(edit self, id: Int, is_kept: Bool = false) {
  @sites.retain((other, _) => other != id)
  @works.break_up(id, is_kept: is_kept)
}

pub fn Town.put_back(edit self, kept: Site) {
  @land.build_on(kept.plot)
  @works.bring_back(kept.id)
  @note(:ground)

  // The dispatcher and the council both take the oldest first.
  @sites = Map.of((@sites.values() + [kept]).sorted_by(site => site.id), site => (site.id, site))
}

fn Town.pull_down(edit self, doomed: Plant) {
  if not @works.remove_plant(doomed.id) { fail Refusal.trucks_out }
  @land.fill(doomed.plot, :bare)
  @trucks.retain(truck => truck.plant != doomed.id)
  @plants.retain((id, _) => id != doomed.id)
  @note(:supply)
}

// Takes on a land that has the same roads, and loses any slab that doesn't stand on it. Unlike any
// other change, this isn't noted, so no pour is booked again for it.
pub fn Town.swap_land(edit self, take ground: Land) {
  @land = ground
  for id in @sites.keys() {
    if @land.can_build(@sites[id].plot) { @remove_site(id) }
  }
}
