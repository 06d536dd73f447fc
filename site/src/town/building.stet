// Adds roads, houses, plants and slabs to the town.
part of town

// Lays a road wherever the path is free. A road that's closed stays closed.
pub fn Town.pave(edit self, path: [Tile]) {
  for tile in path {
    if @land.at(tile) is :bare | :tree { @set_cover(tile, :road) }
  }
}

pub fn Town.build_house(edit self, plot: Plot) {
  @houses.push(plot)
  @land.fill(plot, :built)
  @note(:ground)
}

pub fn Town.build_plant(edit self, plot: Plot) {
  id = List.filled_by(plant.names.size, k => k).first_where(k => not @plants.has(k))
    else fail Refusal.too_many_plants
  if not @land.can_build(plot) { fail Refusal.no_room }
  facing = plant.best_facing(plot, @land) else fail Refusal.no_room
  gate = plant.gate_of(plot, facing)
  @land.build_on(plot)
  @pave([gate])
  @plants[id] = Plant.new(id, plot, facing, @land)
  @note(:supply)
  for stall in 0..trucks_per_plant {
    number = plant.truck_number(id, stall)
    @works.add_truck(number, id)
    @trucks.push(Truck { number, plant: id, stall, behind: gate, tile: gate, next: gate })
  }
}

pub fn Town.outline_slab(edit self, plot: Plot, is_players: Bool) -> Int {
  if not site.is_slab_sized(plot) { fail Refusal.wrong_size }
  if not @land.can_build(plot) { fail Refusal.no_room }
  id = @next_site
  @next_site += 1
  @land.build_on(plot)
  @sites[id] = Site { id, plot, purpose: Purpose.all[(id - 1) % Purpose.all.size], is_players }
  @works.add_slab(id, site.volume_of(plot))
  @note(:ground)
  if is_players and @holds_new_slabs and not @works.set_order(id, Order { start: :held }) {
    panic("a new slab can't be held")
  }

  id
}
