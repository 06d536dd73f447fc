// A building site: the outline of a slab, and the place where trucks unload for it.
import shading { Vec2, saturate }
import ../rules/timing { minute }
import ./grid { Plot, Side, Tile }
import ./route { Route }

pub const units_per_tile = 4
pub const shortest_side = 2
pub const longest_side = 8
pub const overgrowing_time = 20 * minute

pub table Purpose | title: Str {
  square          | "Market square"
  court           | "Ball court"
  car_park        | "Car park"
  terrace         | "Café terrace"
  helipad         | "Helipad"
  dance_floor     | "Dance floor"
}

// Why the dispatcher couldn't book a pour, when it last tried.
pub type Holdup = held | no_road | no_plant | cut_off | too_far | trucks_busy

pub data PawPrint { at: Vec2, facing: Vec2, made_at: Int }

// `route` leads to the tile where the pump stands, once the site has a road. `approaches` has
// how far each tile round it was from a plant when that was chosen.
pub data Site {
  id: Int,
  plot: Plot,
  purpose: Purpose,
  is_players: Bool,
  route: Route? = none,
  approaches: List<Int?> = [],
  holdup: Holdup? = none,
  returned: Int = 0,
  prints: List<PawPrint> = [],
  retired_at: Int? = none,
}

pub fn Site.name(self) -> Text { "{@purpose.title} {@id}" }

// How far the grass has taken back a slab that's been retired, from 0.0 to 1.0.
pub fn Site.overgrowth(self, time: F64) -> F32 {
  saturate(F32(time - F64(@retired_at else return 0)) / F32(overgrowing_time))
}

pub fn Site.gate(self) -> Tile? { @route?.goal }

// The direction from the gate into the slab.
pub fn Site.inward(self) -> Vec2? {
  gate = try @gate()
  Side.all.first_where(side => @plot.has(gate.beside(side)))?.vector()
}

pub fn volume_of(plot: Plot) -> Int { plot.width * plot.height * units_per_tile }

pub fn is_slab_sized(plot: Plot) -> Bool {
  min(plot.width, plot.height) >= shortest_side and max(plot.width, plot.height) <= longest_side
}
