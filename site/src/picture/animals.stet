// The dog, its ball and its paw prints, and the ducks on the river.
import shading { Vec2, modulo, sin, srgb, vec2 }
import ../town/grid { Tile }
import ../town/land { distance_to_river }
import ../town/site { Site }
import ../town/world { World }
import ./paints { alarm_red, chalk, rubber, safety_orange }
import ./sky { Sky }
import ./solid { Solid, ball, block, column, stroke }
import ./stage { Lamp, Pose, Stage }

const fur = srgb(0xd98f3f)
const dark_fur = srgb(0x6e3f1c)
const tennis_yellow = srgb(0xe4f53a)
const dent = srgb(0x2e2a28)

pub fn add_prints(edit stage: Stage, site: Site) {
  paw = column(0, 0, 0.1, 0, 0, dent).finished(:paw).faded(0.8)
  for print in site.prints {
    stage.paint(Pose { at: print.at, facing: print.facing }, [paw])
  }
}

pub fn add(edit stage: Stage, world: World, sky: Sky) {
  add_dog(edit stage, world, sky)
  if world.dog.is_after_ball {
    bounce = sin(sky.seconds * 6).abs() * 0.3 + 0.08
    stage.add(Pose { at: world.dog.goal }, [ball(0, 0, 0.1, bounce, tennis_yellow)])
  }

  for k in 0..4 {
    add_duck(edit stage, sky.seconds - F32(k) * 2.6, if k == 0 { 1 } else { 0.62 }, world)
  }
}

fn add_dog(edit stage: Stage, world: World, sky: Sky) {
  dog = world.dog
  pose = Pose { at: dog.was_at.mix(dog.at, world.fraction), facing: dog.facing }
  head = [
    ball(0.24, 0, 0.105, 0.27, fur),
    block(0.35, 0, 0.14, 0.09, 0.275, 0.275, chalk).rounded(0.045).finished(:dome),
    ball(0.42, 0, 0.026, 0.29, rubber),
    ball(0.2, -0.1, 0.052, 0.3, dark_fur),
    ball(0.2, 0.1, 0.052, 0.3, dark_fur),
  ]
  stage.add(pose, head)
  stage.lamps.push(Lamp { at: pose.at, reach: 0.8, color: chalk * 0.7 })
  if is_in_water(pose.at, world) {
    stage.paint(pose, [
      block(0.1, 0, 0.7, 0.4, 0, 0, chalk).rounded(0.2).finished(:puff).faded(0.6),
    ])
    return
  }

  tail = stroke(vec2(-0.22, 0), vec2(-0.37, sin(sky.seconds * 14) * 0.09), 0.03, fur)
  gait = if dog.at == dog.was_at { 0 } else { sin(sky.seconds * 22) * 0.07 }
  stage.add(pose, [
    column(0.13 + gait, -0.07, 0.033, 0, 0.13, chalk),
    column(0.13 - gait, 0.07, 0.033, 0, 0.13, chalk),
    column(-0.15 - gait, -0.07, 0.033, 0, 0.13, chalk),
    column(-0.15 + gait, 0.07, 0.033, 0, 0.13, chalk),
    block(0, 0, 0.46, 0.2, 0.18, 0.18, fur).rounded(0.1).finished(:dome),
    block(0.15, 0, 0.05, 0.19, 0.22, 0.22, alarm_red).rounded(0.025).finished(:dome),
    Solid { ..tail, base: 0.24, top: 0.24 },
  ])
}

fn is_in_water(at: Vec2, world: World) -> Bool {
  distance_to_river(at) < 0 and not world.town.land.has_road(Tile.under(at))
}

// The ducks paddle down the river in a line, and are out of sight under its bridges.
fn add_duck(edit stage: Stage, seconds: F32, size: F32, world: World) {
  (at, ahead) = (duck_at(seconds), duck_at(seconds + 0.5))
  if not is_in_water(at, world) { return }

  color = if size == 1 { chalk } else { tennis_yellow.mix(safety_orange, 0.3) }
  stage.add(Pose { at, facing: (ahead - at).normalize() else vec2(0, 1) }, [
    block(0, 0, 0.28 * size, 0.18 * size, 0.03, 0.03, color).rounded(0.09 * size).finished(:dome),
    ball(0.2 * size, 0, 0.03 * size, 0.11 * size, safety_orange),
    ball(0.12 * size, 0, 0.06 * size, 0.12 * size, color),
  ])
}

fn duck_at(seconds: F32) -> Vec2 {
  y = modulo(seconds * 0.14, 44) - 10
  vec2(land.middle_of_river(y) + sin(seconds * 0.3) * 0.4, y)
}
