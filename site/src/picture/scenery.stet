// The models that change only when the land does: trees, houses, bridges, street lamps and
// barriers.
import shading { Rgb, Vec2, fract, srgb, vec2 }
import ../town/grid { Plot, Side, Tile, columns, rows }
import ../town/land { Land }
import ../town/opening
import ../town/town { Town }
import ./ground { hash }
import ./paints { alarm_red, glass, iron, lamplight, safety_orange, stone }
import ./solid { Solid, ball, block, column }
import ./stage { Lamp, Pose, Stage }

const bark = srgb(0x6b4a32)
const leaf_colors = [srgb(0x3f8448), srgb(0x56993f), srgb(0x2f7450), srgb(0x7fa83c), srgb(0x47903f)]
const blossom = srgb(0xeaa9b4)
const wall_colors = [srgb(0xf6ead2), srgb(0xf0d3b0), srgb(0xe6e9e4)]
const roof_colors = [srgb(0xc8593f), srgb(0xb0503e), srgb(0x5b6c86), srgb(0xd9804a)]
const digger_yellow = srgb(0xffd21f)
const lawn = srgb(0x8cbf5e)

pub fn stage_for(town: Town) -> Stage {
  var stage = Stage {}
  surroundings = Plot { left: -2, top: -2, width: columns + 4, height: rows + 4 }
  for tile in surroundings.tiles() {
    has_tree = if tile.is_on_map() { town.land.at(tile) == :tree } else { opening.is_wooded(tile) }
    if has_tree { add_tree(edit stage, tile) }
    if town.land.has_road(tile) { add_road_furniture(edit stage, tile, town.land) }
  }

  if town.roadworks is some(roadworks) { add_digger(edit stage, roadworks.tile) }
  for house in town.houses { add_house(edit stage, house) }
  stage
}

// One of several colors, where `luck` is any number that's not negative.
pub fn pick(colors: [Rgb], luck: F32) -> Rgb {
  colors[(fract(luck) * F32(colors.size)).to_int_clamped(0, colors.size - 1)]
}

fn add_tree(edit stage: Stage, tile: Tile) {
  luck = hash(tile.center())
  at = tile.center() + (vec2(fract(luck * 13), fract(luck * 29)) - 0.5) * 0.5
  size = 0.4 + fract(luck * 71) * 0.22
  color = if luck < 0.04 { blossom } else { pick(leaf_colors, luck * 7) }
  stage.add(Pose { at }, [
    column(0, 0, 0.055, 0, size * 1.2, bark),
    ball(0, 0, size, size * 1.3, color).finished(:leaves, luck * 90),
    ball(-0.04, 0, size * 0.68, size * 1.8, color * 1.2).finished(:leaves, luck * 50),
  ])
}

fn add_house(edit stage: Stage, plot: Plot) {
  luck = hash(plot.center())
  (length, width) = (1.15 + fract(luck * 11) * 0.35, 0.85 + fract(luck * 23) * 0.15)
  eaves: F32 = if luck < 0.4 { 0.8 } else { 0.55 }
  pose = Pose { at: plot.center() + vec2(0, 0.05) }
  roof = pick(roof_colors, luck * 5)
  stage.paint(pose, [
    block(0, 0, 1.85, 1.8, 0, 0, lawn).rounded(0.2).faded(0.6),
    block(0, 0.65, 0.2, 0.5, 0, 0, stone),
  ])
  stage.add(pose, [
    block(0, 0, length, width, 0, eaves, pick(wall_colors, luck * 3)),
    block(0, width / 2, 0.16, 0.02, 0.01, 0.33, roof * 0.6),
    block(-0.36, width / 2, 0.19, 0.02, 0.16, 0.36, glass).finished(:window, 1),
    block(0.36, width / 2, 0.19, 0.02, 0.16, 0.36, glass).finished(:window, luck),
    block(0, 0, length + 0.14, width + 0.1, eaves, eaves + 0.04, roof).finished(:roof),
    block(length * 0.25, -0.1, 0.13, 0.13, eaves + 0.25, eaves + 0.5, stone * 0.8),
    ball(-0.68, 0.7, 0.2, 0.1, pick(leaf_colors, luck * 17)).finished(:leaves, luck * 40),
  ])
  stage.lamps.push(Lamp { at: pose.point(0, 0.8), reach: 1.3, color: lamplight * 0.6 })
}

fn add_road_furniture(edit stage: Stage, tile: Tile, roads: Land) {
  verges = Side.all.filter(side => not roads.has_road(tile.beside(side)))
  if not roads.is_open(tile) { add_barriers(edit stage, tile, roads) }
  if land.is_river(tile) {
    for side in verges {
      add_parapet(edit stage, Pose { at: tile.center(), facing: side.vector() })
    }
  } else if (tile.x + tile.y) % 5 == 0 and verges.last() is some(side) {
    add_street_lamp(edit stage, Pose {
      at: tile.center() + side.vector() * 0.5,
      facing: side.vector(),
    })
  }
}

fn add_parapet(edit stage: Stage, pose: Pose) {
  stage.add(pose.moved(0.46, 0), [
    block(0, 0, 0.1, 1.02, 0, 0.16, stone),
    block(0, 0, 0.15, 0.15, 0.01, 0.24, stone),
  ])
}

fn add_street_lamp(edit stage: Stage, pose: Pose) {
  stage.add(pose, [
    column(0, 0, 0.018, 0, 0.7, iron),
    ball(0, 0, 0.05, 0.72, stone).finished(:window, 1),
  ])
  stage.lamps.push(Lamp { at: pose.point(-0.2, 0), reach: 2, color: lamplight * 0.9 })
}

fn add_barriers(edit stage: Stage, tile: Tile, land: Land) {
  for side in Side.all.filter(each_side => land.is_open(tile.beside(each_side))) {
    pose = Pose { at: tile.center() + side.vector() * 0.4, facing: side.vector().perpendicular() }
    stage.add(pose, [
      block(-0.36, 0, 0.05, 0.16, 0, 0.22, iron),
      block(0.36, 0, 0.05, 0.16, 0, 0.22, iron),
      block(0, 0, 0.9, 0.13, 0.2, 0.26, alarm_red).finished(:stripes, 3.4),
    ])
  }

  for x in [-0.14, 0.14] {
    stage.add(Pose { at: tile.center() + F32(x) }, [
      column(0, 0, 0.075, 0, 0.04, iron),
      column(0, 0, 0.045, 0.04, 0.22, safety_orange),
    ])
  }

  stage.lamps.push(Lamp { at: tile.center(), reach: 1.5, color: safety_orange * 1.5 })
}

fn add_digger(edit stage: Stage, tile: Tile) {
  pose = Pose { at: tile.center() + vec2(0, 0.12), facing: vec2(0.96, -0.28) }
  stage.paint(pose, [block(0.2, 0, 0.4, 0.4, 0, 0, bark * 0.4).rounded(0.15)])
  stage.add(pose, [
    block(-0.12, 0, 0.42, 0.36, 0, 0.1, iron).rounded(0.05),
    block(-0.14, 0, 0.36, 0.3, 0.25, 0.34, digger_yellow).rounded(0.04),
    block(-0.1, 0, 0.2, 0.22, 0.34, 0.5, glass),
    block(-0.1, 0, 0.22, 0.24, 0.5, 0.53, digger_yellow),
    block(0.2, 0.06, 0.42, 0.07, 0.5, 0.57, digger_yellow),
    block(0.38, 0.06, 0.07, 0.07, 0.3, 0.55, digger_yellow),
  ])
}
