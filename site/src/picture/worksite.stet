// What stands round a slab while it's being poured: the forms, the pump and the crew.
import shading { Vec2, Vec3, direction, fract, sin, srgb, vec2 }
import ../town/site { Site }
import ../town/spread { Spread }
import ../town/world { World }
import ./concrete
import ./paints { alarm_red, chalk, iron, rubber, safety_orange, wet_concrete }
import ./sky { Sky }
import ./solid { ball, block, column }
import ./stage { Lamp, Pose, Stage, air_layer }

const timber = srgb(0xe0b06a)
const denim = srgb(0x35507a)
const hard_hat = srgb(0xffe23d)
const floodlight = srgb(0xfff0dc)

pub fn add(edit stage: Stage, site: Site, world: World, sky: Sky) {
  (slab, spread) = (world.town.slab(site.id), Spread.of(site))
  if slab.is_cured(world.town.now()) { return }

  add_forms(edit stage, spread)
  poured = concrete.units_spread(slab, world) / F32(slab.volume)
  is_booked = site.holdup is none or slab.is_begun()
  if poured == 1 or not is_booked { return }

  is_pouring = world.town.is_pouring_at(site.id)
  add_crew(edit stage, spread, poured, is_pouring, sky)
  add_floodlights(edit stage, spread)

  // The hose swings to and fro along the front, once for each load.
  nozzle = spread.front_at(poured, sin(poured * F32(slab.volume) * 0.8) * 0.65)
  if site.gate() is some(gate) and site.inward() is some(inward) {
    add_pump(edit stage, Pose { at: gate.center() + inward * 0.58, facing: inward }, nozzle, sky)
    if is_pouring { add_flow(edit stage, nozzle, sky) }
  }
}

fn add_forms(edit stage: Stage, spread: Spread) {
  (x, y) = (spread.half.x + 0.03, spread.half.y + 0.03)
  stage.paint(Pose { at: spread.center, facing: spread.along }, [
    block(0, -y, x * 2 + 0.2, 0.07, 0, 0.05, timber),
    block(0, y, x * 2 + 0.2, 0.07, 0, 0.05, timber),
    block(-x, 0, 0.07, y * 2 + 0.2, 0, 0.05, timber),
    block(x, 0, 0.07, y * 2 + 0.2, 0, 0.05, timber),
  ])
}

// The crew stand just ahead of the front, and rake it level while it's moving.
fn add_crew(edit stage: Stage, spread: Spread, poured: F32, is_pouring: Bool, sky: Sky) {
  effort: F32 = if is_pouring { 1 } else { 0.1 }
  for k in 0..3 {
    across = F32(k - 1) * 0.58 + sin(sky.seconds * 0.5 + F32(k) * 2) * 0.16
    stroke = sin(sky.seconds * 5 + F32(k) * 2.1) * 0.09 * effort
    stage.add(
      Pose { at: spread.front_at(poured, across) + spread.along * 0.36, facing: spread.along * -1 },
      [
        block(0.24 + stroke, 0, 0.42, 0.025, 0.06, 0.07, timber),
        block(0.45 + stroke, 0, 0.04, 0.28, 0.01, 0.04, chalk),
        column(0, 0, 0.055, 0, 0.14, denim),
        block(stroke * 0.2, 0, 0.12, 0.19, 0.14, 0.27, safety_orange).rounded(0.055),
        ball(stroke * 0.3, 0, 0.068, 0.36, hard_hat),
      ],
    )
  }
}

fn add_floodlights(edit stage: Stage, spread: Spread) {
  for corner in [vec2(-1, -1), vec2(1, 1)] {
    offset = ((spread.half + 0.1) * corner).rotate(spread.along)
    stage.add(Pose { at: spread.center + offset }, [
      column(0, 0, 0.022, 0, 0.9, iron),
      block(0, 0, 0.22, 0.09, 0.9, 0.95, chalk).finished(:window, 1),
    ])
    stage.lamps.push(Lamp {
      at: spread.center + offset * 0.45,
      reach: offset.length() * 1.1 + 1,
      color: floodlight * 1.2,
    })
  }
}

// The boom has three arms, which fold up higher the nearer the nozzle is to the mast.
fn add_pump(edit stage: Stage, pose: Pose, nozzle: Vec2, sky: Sky) {
  stage.add(pose, [
    block(0, 0, 0.3, 0.5, 0, 0.16, alarm_red).rounded(0.05),
    column(-0.05, 0, 0.12, 0.16, 0.2, wet_concrete),
    column(0.06, 0, 0.06, 0.2, 0.8, chalk),
  ])

  mast = pose.point(0.06, 0)
  arch = 1.25 + 1.6 / (1 + (nozzle - mast).length() * 0.5)
  joints = [
    Vec3.of(mast, 0.8),
    Vec3.of(mast.mix(nozzle, 0.3), arch),
    Vec3.of(mast.mix(nozzle, 0.72), arch * 0.92),
    Vec3.of(nozzle, 0.85),
  ]
  stage.add_rod(joints[3], Vec3.of(nozzle, 0.25), 0.028, rubber, air_layer, sky.shadow)
  for k in 1..4 {
    stage.add_rod(joints[k - 1], joints[k], 0.07 - F32(k) * 0.01, alarm_red, air_layer, sky.shadow)
    stage.add_rod(
      joints[k - 1],
      joints[k - 1],
      0.075 - F32(k) * 0.008,
      chalk,
      air_layer,
      sky.shadow,
    )
  }
}

fn add_flow(edit stage: Stage, nozzle: Vec2, sky: Sky) {
  stage.add(Pose { at: nozzle }, [
    ball(0, 0, 0.17 + sin(sky.seconds * 11) * 0.015, 0.01, wet_concrete),
    column(0, 0, 0.04, 0.03, 0.28, wet_concrete * 1.3),
  ])
  stage.add(Pose { at: nozzle }, List.filled_by(5, k => {
    age = fract(sky.seconds * 2.2 + F32(k) / 5)
    landing = direction(F32(k) * 2.4) * (age * 0.3)
    ball(
      landing.x,
      landing.y,
      0.035 * (1 - age) + 0.005,
      0.05 + age * (1 - age) * 0.6,
      wet_concrete,
    )
  }))
}
