// What's drawn over the town to explain it: the way that each load is going, and what the player's
// tool is about to do.
import shading { Rgb, srgb, vec2 }
import ../town/grid { Plot, Tile }
import ../town/journey
import ../town/plant
import ../town/site
import ../town/tools { Stroke }
import ../town/town { Town }
import ./paints { alarm_red, chalk, safety_orange }
import ./solid { block, column }
import ./stage { Pose, Stage }

const go_ahead = srgb(0xfff3b0)

// A line of dots runs ahead of each loaded truck, in its lane.
pub fn add_routes(edit stage: Stage, town: Town) {
  for truck in town.trucks.filter(each_truck => each_truck.job == :delivering) {
    path = journey.route_of(truck, town)?.path_from(truck.next, town.land) else continue
    dots = [-0.16, 0.17, 0.5].map(
      x => column(F32(x), 0.2, 0.05, 0, 0, paints.livery(truck.plant)).finished(:bulb)
    )
    for k in 1..path.size {
      facing = path[k].center() - path[k - 1].center()
      stage.paint(Pose { at: path[k - 1].center() + facing * 0.33, facing }, dots)
    }
  }
}

pub fn add_preview(edit stage: Stage, stroke: Stroke, town: Town) {
  (tile, plot) = (stroke.tile(), stroke.plot())
  match stroke.tool {
    :look => if town.site_at(tile) is some(id) {
      add_frame(edit stage, town.sites[id].plot, chalk, 0.04)
    }
    :slab => {
      is_sized = site.is_slab_sized(plot) or plot.width * plot.height == 1
      add_frame(edit stage, plot, verdict(is_sized and town.land.can_build(plot)), 0.25)
    }
    :road => for step in stroke.path() {
      add_tile(edit stage, step, verdict(town.land.at(step) != :built))
    }
    :plant => add_plant(edit stage, plot, town)
    :close =>
      add_tile(edit stage, tile, if town.land.has_road(tile) { safety_orange } else { chalk * 0.3 })
    :ball => stage.float(column(stroke.to.x, stroke.to.y, 0.12, 0, 0, go_ahead).finished(:bulb))
    :clear => for step in stroke.path() {
      add_frame(edit stage, doomed_plot(step, town), alarm_red, 0.2)
    }
  }
}

fn verdict(is_allowed: Bool) -> Rgb {
  if is_allowed { go_ahead } else { alarm_red }
}

fn add_plant(edit stage: Stage, lot: Plot, town: Town) {
  is_allowed = town.land.can_build(lot) and town.plants.size < plant.names.size
  add_frame(edit stage, lot, verdict(is_allowed), 0.25)
  if is_allowed and plant.best_facing(lot, town.land) is some(facing) {
    add_tile(edit stage, plant.gate_of(lot, facing), go_ahead)
  }
}

fn doomed_plot(tile: Tile, town: Town) -> Plot {
  plots = town.sites.map((_, built) => built.plot) + town.plants.map((_, built) => built.plot)
  plots.first_where(plot => plot.has(tile)) else Plot.between(tile, tile)
}

fn add_tile(edit stage: Stage, tile: Tile, color: Rgb) {
  stage.float(
    block(tile.center().x, tile.center().y, 0.86, 0.86, 0, 0, color)
      .rounded(0.14)
      .finished(:bulb)
      .faded(0.55)
  )
}

fn add_frame(edit stage: Stage, plot: Plot, color: Rgb, opacity: F32) {
  (center, size) = (plot.center(), plot.size())
  stage.float(block(center.x, center.y, size.x, size.y, 0, 0, color).finished(:bulb).faded(opacity))
  corners =
    [vec2(-1, -1), vec2(1, -1), vec2(1, 1), vec2(-1, 1)].map(corner => center + corner * size / 2)
  for k in 0..4 {
    stage.float(solid.stroke(corners[k], corners[(k + 1) % 4], 0.04, color).finished(:bulb))
  }
}
