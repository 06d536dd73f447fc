// The solids and lamps of one frame, which the models add themselves to.
import shading { Quad, Rgb, Rgba, Vec2, Vec3, smoothstep, vec2 }
import ./solid { Solid, lean }

// Solids are drawn from north to south, apart from those in these layers.
const ground_layer: F32 = -100
pub const air_layer: F32 = 100

// Where a model stands. Its parts are given with x forward, and y to its right.
pub data Pose { at: Vec2, facing: Vec2 = vec2(1, 0) }

pub fn Pose.point(self, x: F32, y: F32) -> Vec2 { @at + vec2(x, y).rotate(@facing) }

pub fn Pose.moved(self, x: F32, y: F32) -> Pose { Pose { ..self, at: @point(x, y) } }

fn Pose.carry(self, part: Solid) -> Solid {
  Solid { ..part, at: @point(part.at.x, part.at.y), facing: part.facing.rotate(@facing) }
}

// A pool of light on the ground. If it has a `beam`, it shines only that way.
pub data Lamp { at: Vec2, reach: F32, color: Rgb, beam: Vec2 = Vec2.zero() }

pub fn Lamp.quad(self) -> Quad { Quad.square(@at, @reach) }

pub fn Lamp.color_at(self, at: Vec2) -> Rgba {
  offset = at - @at
  in_beam = if @beam.length_squared() == 0 {
    1
  } else {
    smoothstep(0.8, 0.96, offset.normalize_or_zero().dot(@beam))
  }

  @color.with_alpha(smoothstep(@reach, 0, offset.length()).powi(2) * in_beam)
}

// `casters` are the solids that have shadows.
pub data Stage { solids: List<Solid> = [], casters: List<Solid> = [], lamps: List<Lamp> = [] }

// Adds a model. Its parts are drawn from the bottom up, and from north to south at each height.
pub fn Stage.add(edit self, pose: Pose, parts: [Solid]) {
  for part in parts {
    placed = pose.carry(part)
    @solids.push(Solid {
      ..placed,
      order: pose.at.y + part.base * 0.1 + (placed.at.y - pose.at.y) * 0.002,
    })

    if part.top > 0 and part.finish is not :bulb | :puff { @casters.push(placed) }
  }
}

// Adds flat shapes that lie under every model, in the order that they're given.
pub fn Stage.paint(edit self, pose: Pose, parts: [Solid]) {
  for part in parts {
    @solids.push(Solid { ..pose.carry(part), order: ground_layer })
  }
}

// Adds a shape that's over every model, and has no shadow.
pub fn Stage.float(edit self, part: Solid) { @solids.push(Solid { ..part, order: air_layer + 1 }) }

// Adds a pole or a beam between two points, where z is their height.
pub fn Stage.add_rod(
  edit self,
  from: Vec3,
  to: Vec3,
  radius: F32,
  color: Rgb,
  order: F32,
  shadow: Vec2,
) {
  seen = solid.stroke(from.xy() + lean * from.z, to.xy() + lean * to.z, radius, color)
  @solids.push(Solid { ..seen, finish: :dome, order })
  @casters.push(solid.stroke(from.xy() + shadow * from.z, to.xy() + shadow * to.z, radius, color))
}

// Adds all that's on another stage, which can be partly there as it comes or goes.
pub fn Stage.append_faded(edit self, other: Stage, presence: F32) {
  @solids.append(other.solids.map(part => part.faded(part.opacity * presence)))
  @casters.append(other.casters.map(part => part.faded(part.opacity * presence)))
  @lamps.append(other.lamps.map(lamp => Lamp { ..lamp, color: lamp.color * presence }))
}
