// What the town does with a slab once it has cured. All of it is sparse, to leave the bands in
// view. In a slab's frame, x runs along it, and `half` is half its size.
import math { tau }
import shading { Vec2, direction, random, saturate, sin, srgb, vec2 }
import ../rules/timing { curing_time, minute }
import ../town/site { Site }
import ../town/spread { Spread }
import ../town/world { World }
import ./paints { alarm_red, chalk, glass, iron, lamplight, safety_orange }
import ./scenery { pick }
import ./sky { Sky }
import ./solid { Solid, ball, block, column }
import ./stage { Lamp, Pose, Stage }

const bright_colors = [
  srgb(0xe8553f), srgb(0x2fa3c9), srgb(0xf2b632), srgb(0x4fb477), srgb(0xb866c9),
]

const hair_colors = [srgb(0x3a2a22), srgb(0x8a5a2e), srgb(0xdcb765)]
const paint_yellow = srgb(0xffd23d)

pub fn add(edit stage: Stage, site: Site, world: World, sky: Sky) {
  (slab, spread) = (world.town.slab(site.id), Spread.of(site))
  if not slab.is_cured(world.town.now()) { return }

  var props = Stage {}
  (pose, half) = (Pose { at: spread.center, facing: spread.along }, spread.half)
  match site.purpose {
    :square => add_market(edit props, pose, half, sky)
    :court => add_court(edit props, pose, half, sky)
    :car_park => add_cars(edit props, pose, half, site.id)
    :terrace => add_parasols(edit props, pose, half)
    :helipad => add_helipad(edit props, pose, half, sky)
    :dance_floor => add_dance(edit props, pose, half, sky)
  }

  props.lamps.push(Lamp { at: pose.at, reach: half.x + 1.8, color: lamplight * 0.55 })
  in_use = world.time() - F64((slab.last_placed_at() else 0) + curing_time)
  stage.append_faded(props, saturate(F32(in_use) / F32(5 * minute)))
}

// The middles of as many equal spaces as fit along a slab, each at least `width` wide.
fn spaced(half: Vec2, width: F32) -> List<F32> {
  count = (half.x * 2 / width).to_int_clamped(1, 20)
  List.filled_by(count, k => ((F32(k) + 0.5) / F32(count) * 2 - 1) * (half.x - 0.1))
}

fn add_person(edit stage: Stage, at: Vec2, number: Int, hop: F32 = 0) {
  stage.add(Pose { at }, [
    column(0, 0, 0.045, hop, hop + 0.11, iron),
    column(0, 0, 0.07, hop + 0.11, hop + 0.23, bright_colors[number % 5]),
    ball(0, 0, 0.06, hop + 0.32, hair_colors[number % 3]),
  ])
}

// A point that wanders over a slab, along a different path for each number.
fn wander(pose: Pose, half: Vec2, number: Int, seconds: F32) -> Vec2 {
  phase = F32(number) * 2.3
  pose.point(
    sin(seconds * (0.8 + F32(number) * 0.07) + phase) * (half.x - 0.4),
    sin(seconds * 1.3 + phase * 1.7) * (half.y - 0.4),
  )
}

fn add_market(edit stage: Stage, pose: Pose, half: Vec2, sky: Sky) {
  for k, x in spaced(half, 1.3) {
    stage.add(pose.moved(x, 0.3 - half.y), [
      block(0, 0, 0.56, 0.3, 0, 0.2, srgb(0x9a6b42)),
      block(0, 0, 0.72, 0.44, 0.42, 0.46, bright_colors[k % 5]).finished(:stripes, 5.5),
    ])
    add_person(
      edit stage,
      wander(pose.moved(0, 0.2), half - vec2(0, 0.2), k, sky.seconds * 0.12),
      k,
    )
  }
}

fn add_court(edit stage: Stage, pose: Pose, half: Vec2, sky: Sky) {
  inner = half - 0.22
  stage.paint(pose, [
    block(0, 0, inner.x * 2, inner.y * 2, 0, 0, chalk).finished(:outline),
    block(0, 0, 0.05, inner.y * 2, 0, 0, chalk),
    column(0, 0, inner.y * 0.4, 0, 0, chalk).finished(:outline),
  ])
  for end in [vec2(1, 0), vec2(-1, 0)] {
    goal = Pose { at: pose.point(inner.x * end.x, 0), facing: pose.facing * -end.x }
    stage.paint(goal, [
      block(inner.x * 0.2, 0, inner.x * 0.4, inner.y * 0.7, 0, 0, safety_orange).finished(:outline),
    ])
    stage.add(goal, [
      column(0, 0, 0.025, 0, 0.6, iron),
      block(0.03, 0, 0.05, 0.36, 0.5, 0.75, chalk),
    ])
  }

  for k in 0..4 {
    add_person(edit stage, wander(pose, inner, k, sky.seconds * 0.45), k % 2)
  }

  dribbled = wander(pose, inner, 0, sky.seconds * 0.45) + vec2(0.15, 0.03)
  stage.add(Pose { at: dribbled }, [
    ball(0, 0, 0.05, 0.05 + sin(sky.seconds * 7).abs() * 0.2, safety_orange),
  ])
}

fn add_cars(edit stage: Stage, pose: Pose, half: Vec2, seed: Int) {
  for k, x in spaced(half, 0.56) {
    bay = pose.moved(x, 0.48 - half.y)
    if k > 0 { stage.paint(bay, [block(-0.28, 0, 0.035, 0.8, 0, 0, chalk)]) }
    luck = random(seed * 20 + k)
    if luck < 0.4 { continue }
    color = pick(bright_colors, luck * 13)
    stage.add(bay, [
      block(0, 0, 0.3, 0.62, 0.02, 0.13, color).rounded(0.08),
      block(0, 0.03, 0.27, 0.36, 0.13, 0.2, glass).rounded(0.06),
      block(0, 0.03, 0.26, 0.26, 0.2, 0.215, color).rounded(0.05),
    ])
  }
}

fn add_parasols(edit stage: Stage, pose: Pose, half: Vec2) {
  for k, x in spaced(half, 1.15) {
    table = pose.moved(x, (half.y - 0.5) * (if k % 2 == 0 { 1 } else { -1 }))
    stage.add(table, [
      column(0, 0, 0.13, 0.12, 0.15, chalk),
      column(0, 0, 0.015, 0.15, 0.7, iron),
      ball(0, 0, 0.3, 0.7, bright_colors[k % 5]).finished(:parasol),
    ])
    add_person(edit stage, table.at + vec2(0.25, 0.06), k + 1)
    add_person(edit stage, table.at + vec2(-0.25, 0.08), k + 3)
  }
}

fn add_helipad(edit stage: Stage, pose: Pose, half: Vec2, sky: Sky) {
  size = min(half.y - 0.15, 1.2)
  stage.paint(pose, [
    column(0, 0, size, 0, 0, paint_yellow).finished(:outline),
    block(-0.3 * size, 0, 0.13 * size, size, 0, 0, paint_yellow),
    block(0.3 * size, 0, 0.13 * size, size, 0, 0, paint_yellow),
    block(0, 0, 0.6 * size, 0.13 * size, 0, 0, paint_yellow),
  ])

  // The helicopter is forever taking off and thinking better of it.
  height = max(sin(sky.seconds * 0.25), 0).powi(2) * 1.6
  rotor = block(0, 0, 1.3, 0.05, height + 0.42, height + 0.42, iron)
  stage.add(Pose { ..pose, facing: direction(0.6 + height * 0.7) }, [
    block(-0.4, 0, 0.6, 0.07, height + 0.2, height + 0.25, alarm_red),
    ball(0.17, 0, 0.14, height + 0.2, glass),
    block(0, 0, 0.46, 0.32, height + 0.24, height + 0.24, alarm_red).rounded(0.16).finished(:dome),
    Solid { ..rotor, facing: direction(sky.seconds * 9) },
    Solid { ..rotor, facing: direction(sky.seconds * 9).perpendicular() },
  ])
}

fn add_dance(edit stage: Stage, pose: Pose, half: Vec2, sky: Sky) {
  for k, x in spaced(half, 0.4) {
    color = bright_colors[k % 5] * (1.3 + sin(sky.seconds * 3 + F32(k)) * 0.5)
    for y in [-half.y, half.y] {
      stage.add(pose.moved(x, y), [
        column(0, 0, 0.012, 0, 0.35, iron),
        ball(0, 0, 0.05, 0.38, color).finished(:bulb),
      ])
    }
  }

  for k in 0..3 {
    couple = wander(pose, half, k, sky.seconds * 0.2)
    stage.lamps.push(Lamp { at: couple, reach: 1.2, color: bright_colors[k] * 3 })
    for partner in 0..2 {
      swing = direction(sky.seconds * 2 + F32(k) + F32(partner) * tau / 2) * 0.12
      add_person(
        edit stage,
        couple + swing,
        k * 2 + partner,
        hop: sin(sky.seconds * 6).abs() * 0.05,
      )
    }
  }
}
