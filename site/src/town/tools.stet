// What the player can do to the town.
import shading { Vec2 }
import ../rules/timing { drum_units }
import ./grid { Plot, Tile }
import ./plant
import ./site
import ./town { Refusal }
import ./undo
import ./world { World }

// A tool that `is_dragged` works on all that a drag covers. With any other, a drag moves the map.
pub table Tool | label: Str   | is_dragged: Bool | hint: Str {
  look         | "Look"       | false            | "Drag to move, scroll to zoom, and tap a slab for its record."
  slab         | "Slab"       | true             | "Drag out a slab beside a road, and the dispatcher books its trucks."
  road         | "Road"       | true             | "Drag to draw a road. It bridges the river."
  plant        | "Plant"      | false            | "Tap to place a batching plant, which comes with five trucks."
  close        | "Close road" | false            | "Tap a road to close it, and again to open it."
  ball         | "Ball"       | false            | "Tap to throw the dog's ball. Not over the wet concrete!"
  clear        | "Clear"      | true             | "Tap or drag to take away roads, trees, slabs and plants."
}

// One use of a tool, from where the pointer went down to where it is now.
pub data Stroke { tool: Tool, from: Vec2, to: Vec2 }

pub fn Stroke.tile(self) -> Tile { Tile.under(@to) }

pub fn Stroke.path(self) -> List<Tile> { Tile.under(@from).path_to(@tile()) }

pub fn Stroke.plot(self) -> Plot {
  if @tool == :plant {
    plant.lot_around(Tile.under(@to - 0.5))
  } else {
    Plot.between(Tile.under(@from), @tile())
  }
}

// Fails with a Refusal if it can't be done.
pub fn Stroke.apply(self, edit world: World) {
  match @tool {
    :look => return
    :slab => _ = world.town.outline_slab(@plot(), true)
    :road => world.town.pave(@path())
    :plant => world.town.build_plant(@plot())
    :close => {
      world.town.toggle_closure(@tile())
      if world.town.land.has_road(@tile()) { world.closed_road_at = world.town.now() }
    }
    :ball => if @tile().is_on_map() { world.dog.throw_ball(@to, world.town.now()) }
    :clear => undo.clear_along(@path(), edit world.town)
  }
}

// What a slab that's being dragged out would take.
pub fn Stroke.measurements(self) -> Text? {
  plot = @plot()
  if @tool != :slab or plot.width * plot.height == 1 { return none }
  if not site.is_slab_sized(plot) { return Refusal.wrong_size.reason }
  volume = site.volume_of(plot)
  "{plot.width} × {plot.height} tiles is {volume} m³, or {volume.ceil_div(drum_units)} loads."
}
