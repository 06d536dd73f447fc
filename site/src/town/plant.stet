// A batching plant, with its yard and one gate.
import ./grid { Plot, Side, Tile }
import ./land { Land }
import ./route { Route }

pub const lot_size = 4
pub const trucks_per_plant = 5
pub const names: [Str; _] = ["Amber", "Cobalt", "Cherry", "Jade", "Plum"]

// `id` picks its name and its color. `returned` counts the units that came back to be washed out.
pub data Plant { id: Int, plot: Plot, facing: Side, route: Route, returned: Int = 0 }

pub fn Plant.new(id: Int, plot: Plot, facing: Side, land: Land) -> Plant {
  Plant { id, plot, facing, route: Route.to(gate_of(plot, facing), land) }
}

pub fn Plant.gate(self) -> Tile { @route.goal }

// The number of tiles from the gate to `tile`, if trucks can get both there and back.
pub fn Plant.steps_to(self, tile: Tile, land: Land) -> Int? {
  if land.is_open(tile) { @route.steps_from(tile) } else { none }
}

// Trucks are numbered from 1, plant by plant.
pub fn truck_number(plant: Int, stall: Int) -> Int { plant * trucks_per_plant + stall + 1 }

pub fn of_truck(number: Int) -> Int { (number - 1) / trucks_per_plant }

pub fn lot_around(tile: Tile) -> Plot {
  Plot { left: tile.x - 1, top: tile.y - 1, width: lot_size, height: lot_size }
}

// The gate is the tile outside the lot that's just right of the middle, as a driver comes in.
pub fn gate_of(plot: Plot, facing: Side) -> Tile {
  ahead = facing.vector()
  Tile.under(plot.center() + ahead * 2.5 - ahead.perpendicular() * 0.5)
}

// A plant turns its gate toward the nearest road. It's none if a gate wouldn't fit on any side.
pub fn best_facing(plot: Plot, land: Land) -> Side? {
  roads = land.tiles_with(:road)
  Side.all.filter(side => land.at(gate_of(plot, side)) != :built).min_by(side => {
    gate = gate_of(plot, side)
    roads.map(road => (road.x - gate.x).abs() + (road.y - gate.y).abs()).min() else 0
  })
}

expect Side.all
    .map(side => gate_of(lot_around(Tile { x: 11, y: 11 }), side))
    .map(gate => (gate.x, gate.y))
  == [(12, 14), (14, 11), (11, 9), (9, 12)]
