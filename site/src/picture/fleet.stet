// The mixer trucks.
import shading { Rgb, fract, sin, srgb, vec2 }
import ../rules/timing { minute, working_life }
import ../town/town { Town }
import ../town/truck { Truck }
import ./paints { alarm_red, chalk, glass, iron, lamplight, rubber }
import ./rig { Rig }
import ./sky { Sky }
import ./solid { Solid, ball, block, lean }
import ./stage { Lamp, Pose, Stage }

const spray = srgb(0xbfe9ff)
const fresh = srgb(0x59e07a)
const aging = srgb(0xffc933)

// The rigs go by their trucks' numbers.
pub type Fleet { rigs: Map<Int, Rig> = Map() }

pub fn Fleet.new() -> Fleet { Fleet {} }

// Moves the rigs on by `ticks`, where `fraction` of the town's present tick has passed.
pub fn Fleet.follow(edit self, town: Town, fraction: F32, ticks: F32) {
  @rigs.retain((number, _) => town.trucks.any(truck => truck.number == number))
  for truck in town.trucks {
    target = rig.target_of(truck, town, fraction)
    @rigs.get_or_insert(truck.number, Rig.at_pose(target))
      .follow(target, ticks, drum_speed(truck, town))
  }
}

pub fn Fleet.pose_of(self, truck: Truck) -> Pose { @rigs[truck.number].pose() }

// A drum turns one way to keep its load moving, and the other way to let it out.
fn drum_speed(truck: Truck, town: Town) -> F32 {
  if truck.job == :pouring { return -0.16 }
  if town.works.loads.get(truck.number) is some(load) and load.units > 0 { 0.11 } else { 0 }
}

pub fn Fleet.add_to(self, edit stage: Stage, town: Town, sky: Sky) {
  for truck in town.trucks {
    pose = @pose_of(truck)
    stage.add(pose, mixer(paints.livery(truck.plant), @rigs[truck.number].spin))
    if truck.is_on_road() {
      add_lights(edit stage, pose)
      add_gauge(edit stage, pose, truck, town)
    }

    if truck.job == :washing and town.now() - truck.since > 4 * minute {
      add_spray(edit stage, pose, sky)
    }
  }
}

fn mixer(color: Rgb, spin: F32) -> List<Solid> {
  axles = [-0.36, -0.17, 0.34].map(x => block(F32(x), 0, 0.16, 0.42, 0, 0.1, rubber).rounded(0.05))
  axles + [
    block(-0.02, 0, 0.98, 0.33, 0.07, 0.13, iron),
    block(0.37, 0, 0.29, 0.38, 0.14, 0.27, color).rounded(0.05),
    block(0.365, 0, 0.27, 0.36, 0.27, 0.37, glass).rounded(0.05),
    block(0.35, 0, 0.24, 0.36, 0.37, 0.39, color).rounded(0.05),
    block(-0.47, 0, 0.15, 0.17, 0.14, 0.36, iron * 2).rounded(0.05),
    block(-0.12, 0, 0.68, 0.42, 0.3, 0.3, color).rounded(0.21).finished(:drum, spin),
  ]
}

fn add_lights(edit stage: Stage, pose: Pose) {
  stage.lamps.push(Lamp {
    at: pose.point(0.3, 0),
    reach: 2.8,
    color: lamplight * 3.5,
    beam: pose.facing,
  })

  stage.lamps.push(Lamp { at: pose.at, reach: 1.1, color: chalk * 0.9 })
}

// A bar over a loaded truck shows how much of its concrete's life is left.
fn add_gauge(edit stage: Stage, pose: Pose, truck: Truck, town: Town) {
  load = town.works.loads[truck.number]
  if load.units == 0 { return }

  above = pose.at + lean * 0.5 - vec2(0, 0.22 + pose.facing.y.abs() * 0.35)
  is_usable = load.is_usable(town.now())
  left = if is_usable { 1 - F32(town.now() - load.mixed_at) / F32(working_life) } else { 1 }
  color = if not is_usable { alarm_red } else if left < 0.3 { aging } else { fresh }
  start = above - vec2(0.24, 0)
  stage.float(solid.stroke(start, start + vec2(0.48, 0), 0.062, rubber).finished(:bulb).faded(0.85))
  stage.float(solid.stroke(start, start + vec2(0.48 * left, 0), 0.036, color).finished(:bulb))
}

fn add_spray(edit stage: Stage, pose: Pose, sky: Sky) {
  stage.paint(pose, [block(-0.25, 0, 0.9, 0.56, 0, 0, glass).rounded(0.25).faded(0.45)])
  stage.add(pose, List.filled_by(9, k => {
    age = fract(sky.seconds * 1.6 + F32(k) / 9)
    height = 0.42 + age * (1 - age) * 2 - age * 0.2
    ball(
      -0.4 + sin(F32(k) * 1.7) * age * 0.35,
      sin(F32(k) * 2.9) * age * 0.35,
      0.06 + age * 0.06,
      height,
      spray,
    )
      .finished(:puff)
      .faded(1 - age * age)
  }))
}
