// A batching plant's yard. In its frame, x runs toward the gate, and the lot is 4.0 by 4.0.
import shading { Rgb, Vec2, Vec3, fract, sin, srgb, vec2 }
import ../town/plant { Plant, trucks_per_plant }
import ./paints { chalk, glass, iron, lamplight, stone }
import ./sky { Sky }
import ./solid { ball, block, column }
import ./stage { Lamp, Pose, Stage }

const paving = srgb(0xaaa59a)
const heap_colors = [srgb(0xe0c389), srgb(0x9a9ca3), srgb(0xb5906c)]
const most_blocks = 24

// Where a truck stands to be loaded.
pub const bay = vec2(0.2, -1.25)

pub fn pose_of(plant: Plant) -> Pose {
  Pose { at: plant.plot.center(), facing: plant.facing.vector() }
}

pub fn stall(number: Int) -> Vec2 { vec2(-0.66 + F32(number) * 0.56, 1.25) }

// `is_mixing` is true while a truck is under the hopper.
pub fn add(edit stage: Stage, plant: Plant, is_mixing: Bool, sky: Sky) {
  (pose, color) = (pose_of(plant), paints.livery(plant.id))
  add_paving(edit stage, pose, color)
  add_heaps(edit stage, pose)
  add_silos(edit stage, pose, color)
  add_hopper(edit stage, pose, color, is_mixing, sky)
  add_returned_blocks(edit stage, pose, plant.returned)
  for x in [-0.6, 1.2] {
    stage.lamps.push(Lamp { at: pose.point(F32(x), 0), reach: 3.2, color: lamplight * 0.9 })
  }
}

fn add_paving(edit stage: Stage, pose: Pose, color: Rgb) {
  stage.paint(pose, [
    block(0, 0, 3.94, 3.94, 0, 0, color).rounded(0.22),
    block(0, 0, 3.82, 3.82, 0, 0, paving).rounded(0.17),
    block(1.9, -0.5, 0.44, 0.86, 0, 0, paving),
    block(bay.x, bay.y, 1.5, 0.62, 0, 0, iron).rounded(0.06).faded(0.35),
  ])
  stage.paint(
    pose,
    List.filled_by(
      trucks_per_plant + 1,
      k => block(stall(k).x - 0.28, 1.27, 0.025, 1.1, 0, 0, chalk),
    ),
  )
}

// Sand, gravel and stone are kept in bins along the back of the lot.
fn add_heaps(edit stage: Stage, pose: Pose) {
  for k, color in heap_colors {
    stage.add(pose.moved(-1.48, F32(k) * 0.72 + 0.05), [
      block(0, 0.35, 0.8, 0.05, 0, 0.2, stone),
      ball(0, 0, 0.33, 0.06, color).finished(:leaves, F32(k) * 9),
      ball(-0.03, 0, 0.19, 0.2, color * 1.1),
    ])
  }
}

fn add_silos(edit stage: Stage, pose: Pose, color: Rgb) {
  for y in [-1.5, -0.78] {
    stage.add(pose.moved(-1.45, F32(y)), [
      column(0, 0, 0.24, 0, 0.3, iron),
      column(0, 0, 0.33, 0.3, 1.05, chalk),
      column(0, 0, 0.33, 1.05, 1.35, color),
      column(0, 0, 0.33, 1.35, 1.6, chalk).finished(:dome),
      column(0, 0, 0.07, 1.7, 1.8, iron),
    ])
  }
}

// The mixer stands on legs, so that trucks can drive under it.
fn add_hopper(edit stage: Stage, yard: Pose, color: Rgb, is_mixing: Bool, sky: Sky) {
  pose = yard.moved(bay.x - 0.15, bay.y)
  for corner in [vec2(-1, -1), vec2(-1, 1), vec2(1, -1), vec2(1, 1)] {
    stage.add(pose.moved(corner.x * 0.27, corner.y * 0.34), [column(0, 0, 0.03, 0, 0.85, iron)])
  }

  south = Pose { at: pose.at + vec2(0, 0.6) }
  stage.add(south, [
    column(0, -0.6, 0.1, 0.6, 0.85, iron),
    block(0, -0.6, 0.68, 0.68, 0.85, 1.3, color).finished(:ribbed),
    block(0, -0.26, 0.42, 0.02, 1, 1.18, glass).finished(:window, 1),
  ])
  stage.add_rod(
    Vec3.of(yard.point(-1.15, -0.1), 0.25),
    Vec3.of(pose.point(-0.3, 0.25), 1.15),
    0.06,
    iron * 1.6,
    south.at.y,
    sky.shadow,
  )
  if not is_mixing { return }

  for k in 0..6 {
    age = fract(sky.seconds * 0.9 + F32(k) / 6)
    dust = ball(sin(F32(k) * 2.4) * age * 0.5, -0.5, 0.12 + age * 0.25, 0.5 + age * 0.5, chalk)
    stage.add(south, [dust.finished(:puff).faded((1 - age) * 0.55)])
  }
}

// What comes back is cast into blocks, one for every four units, and stacked in a corner.
fn add_returned_blocks(edit stage: Stage, pose: Pose, returned: Int) {
  count = min(returned.ceil_div(4), most_blocks)
  stage.add(
    pose.moved(1.5, -1.72),
    List.filled_by(count, k => {
      height = F32(k / 4) * 0.11
      block(
        F32(k % 2) * 0.24,
        F32(k / 2 % 2) * 0.16,
        0.22,
        0.14,
        height,
        height + 0.1,
        stone * (0.75 + F32(k % 3) * 0.08),
      )
    }),
  )
}
