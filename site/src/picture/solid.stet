// Everything that stands on the ground is made of solids. A solid is a flat, rounded rectangle
// that's smeared up the screen from its base to its top, so that it seems to have walls. Smearing
// it away from the sun instead gives its shadow.
import shading {
  Quad, Rgb, Rgba, Vec2, Vec3, abs, clamp, noise, rgba, saturate, smoothstep, sqrt, step, vec2,
  vec3,
}
import ./finish { Finish }
import ./sky { Light, Sky }

// Where something 1.0 high is drawn, from where it stands.
pub const lean = vec2(0, -0.62)

// `half` is half its length along `facing`, and half its width. `phase` varies or turns its finish.
// Solids with a greater `order` are drawn later.
pub data Solid {
  at: Vec2,
  half: Vec2,
  facing: Vec2 = vec2(1, 0),
  round: F32 = 0.012,
  base: F32 = 0,
  top: F32 = 0,
  color: Rgb,
  opacity: F32 = 1,
  finish: Finish = :plain,
  phase: F32 = 0,
  order: F32 = 0,
}

pub fn block(x: F32, y: F32, length: F32, width: F32, base: F32, top: F32, color: Rgb) -> Solid {
  Solid { at: vec2(x, y), half: vec2(length, width) / 2, base, top, color }
}

pub fn column(x: F32, y: F32, radius: F32, base: F32, top: F32, color: Rgb) -> Solid {
  Solid { at: vec2(x, y), half: vec2(radius, radius), round: radius, base, top, color }
}

pub fn ball(x: F32, y: F32, radius: F32, height: F32, color: Rgb) -> Solid {
  column(x, y, radius, height, height, color).finished(:dome)
}

// A flat stroke with round ends.
pub fn stroke(from: Vec2, to: Vec2, radius: F32, color: Rgb) -> Solid {
  facing = (to - from).normalize() else vec2(1, 0)
  half = vec2((to - from).length() / 2 + radius, radius)
  Solid { at: from.mix(to, 0.5), half, facing, round: radius, color }
}

pub fn Solid.rounded(self, round: F32) -> Solid { Solid { ..self, round } }

pub fn Solid.faded(self, opacity: F32) -> Solid { Solid { ..self, opacity } }

pub fn Solid.finished(self, finish: Finish, phase: F32 = 0) -> Solid {
  Solid { ..self, finish, phase }
}

// ## Shaders

// The quad that covers the solid when each unit of its height moves it by `shift`.
pub fn Solid.quad(self, shift: Vec2, margin: F32) -> Quad {
  reach = @half + @to_local(shift * (@top - @base)).abs() / 2 + margin
  Quad {
    center: @at + shift * ((@base + @top) / 2),
    across: @facing * reach.x,
    down: @facing.perpendicular() * reach.y,
  }
}

pub fn Solid.shadow_at(self, at: Vec2, sky: Sky) -> Rgba {
  (distance, _) = @smeared(at, sky.shadow)
  blur = 0.02 + sky.pixel * 0.6
  rgba(smoothstep(blur, -blur, distance) * @opacity, 0, 0, 1)
}

pub fn Solid.color_at(self, at: Vec2, light: Light) -> Rgba? {
  (distance, rise) = @smeared(at, lean)
  coverage = light.sky.coverage(distance)
  if coverage == 0 { return none }

  on_top = @to_local(at - @at - lean * @top)
  to_top = @distance_to(on_top)
  face = finish.face_at(self, on_top, to_top, light.sky)
  normal = Vec3.of(face.slope.rotate(@facing), 1).normalize_or_zero()
  surface = if @top == 0 and @finish is :plain | :outline | :paw {
    light.on_ground(face.color, at)
  } else {
    light.on_face(face.color, at - lean * @top, normal)
  }

  lit = surface.mix(face.color, face.glow)
  alpha = coverage * face.opacity * @opacity
  if @top == @base { return lit.with_alpha(alpha) }

  wall = light.on_face(@color * (0.8 + rise * 0.2), at - lean * @base, @wall_normal(at))
  wall.mix(lit, saturate(light.sky.coverage(to_top) + face.glow)).with_alpha(alpha)
}

pub fn Solid.to_local(self, offset: Vec2) -> Vec2 { offset.rotate(vec2(@facing.x, -@facing.y)) }

// The distance from the outline of one slice of the solid, which is negative inside it.
fn Solid.distance_to(self, local: Vec2) -> F32 {
  beyond = local.abs() - @half + @round
  ragged = if @finish == :leaves { (1 - noise(local * 8 + @phase)) * 0.09 } else { 0 }
  beyond.max(Vec2.zero()).length() + min(max(beyond.x, beyond.y), 0) - @round + ragged
}

// The distance from the smeared outline, and how far up the solid the nearest slice is. That's the
// slice whose widest line, across the smear, passes through the point.
fn Solid.smeared(self, at: Vec2, shift: Vec2) -> (F32, F32) {
  local = @to_local(at - @at - shift * @base)
  along = @to_local(shift)
  sideways = along.perpendicular().normalize_or_zero()
  widest = @corner_toward(sideways) + sideways * @round
  length = max(@top - @base, 0.0001)
  rise = saturate(widest.cross(local) / (widest.cross(along) * length))
  (@distance_to(local - along * (length * rise)), rise)
}

// The center of the rounded corner that's farthest in a direction.
fn Solid.corner_toward(self, direction: Vec2) -> Vec2 {
  direction.map(x => step(0, x) * 2 - 1) * (@half - @round)
}

// The two walls that can be seen meet at the corner that's lowest on the screen.
fn Solid.wall_normal(self, at: Vec2) -> Vec3 {
  corner = @corner_toward(@to_local(vec2(0, 1))).rotate(@facing)
  is_round = @round >= min(@half.x, @half.y)
  (first, second) =
    (@facing.x * (step(0, @facing.y) * 2 - 1), -@facing.y * (step(0, @facing.x) * 2 - 1))
  (left, right) = if is_round { (-1, 1) } else { (min(first, second), max(first, second)) }
  x = clamp((at.x - @at.x - corner.x) / max(@round, 0.01), left, right)
  vec3(x, sqrt(max(1 - x * x, 0)), 0)
}
