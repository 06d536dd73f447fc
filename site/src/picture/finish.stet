// What the top of a solid looks like. Points here are in the solid's own frame, with x along it.
import math { tau }
import shading { Rgb, Vec2, abs, clamp, fract, noise, saturate, sin, smoothstep, sqrt, step, vec2 }
import ./paints { chalk, lamplight }
import ./sky { Sky }
import ./solid { Solid, lean }

pub type Finish =
  | plain
  | dome
  | leaves
  | roof
  | stripes
  | ribbed
  | drum
  | window
  | bulb
  | puff
  | paw
  | outline
  | parasol

// `slope` tilts the face, and `glow` is how much of its color is its own light.
pub data Face { color: Rgb, slope: Vec2 = Vec2.zero(), glow: F32 = 0, opacity: F32 = 1 }

// `to_edge` is the distance from the top's outline, which is negative inside it.
pub fn face_at(solid: Solid, at: Vec2, to_edge: F32, sky: Sky) -> Face {
  color = solid.color
  match solid.finish {
    :plain => Face { color: color * (1 + smoothstep(-0.03, 0, to_edge) * min(solid.top, 0.1)) }
    :dome => Face { color, slope: bulge(solid, at) }
    :leaves => leaves(solid, at, sky)
    :roof => roof(solid, at, sky)
    :stripes => Face {
      color: color.mix(chalk, stripe(at.x * solid.phase, sky.pixel * solid.phase)),
    }
    :ribbed => Face { color, slope: vec2(sin(at.x * 55) * 0.3 * sky.sharpness(0.06), 0) }
    :drum => drum(solid, at, sky)
    :window => Face {
      color: color.mix(lamplight, sky.night * solid.phase),
      glow: sky.night * solid.phase,
    }
    :paw => Face { color, opacity: sky.coverage(distance_to_paw(at)) }
    :outline => Face { color, opacity: sky.coverage(-0.05 - to_edge) }
    :parasol => Face {
      color: color.mix(chalk, stripe(at.y.atan2(at.x + 0.0001) / tau * 4, 0.1)),
      slope: at / solid.round * 0.5,
    }
    :bulb => Face { color, glow: 1 }
    :puff => Face { color, opacity: smoothstep(0, -solid.round * 0.8, to_edge) }
  }
}

// It's 1.0 for half of each whole number and 0.0 for the rest, with edges that are `blur` wide.
fn stripe(x: F32, blur: F32) -> F32 { saturate((abs(fract(x) - 0.5) - 0.25) / blur + 0.5) }

// The slope of a top that's rounded over like a pebble.
fn bulge(solid: Solid, at: Vec2) -> Vec2 {
  flat = solid.half - solid.round
  outward = (at - at.max(flat * -1).min(flat)) / solid.round
  outward / sqrt(max(1 - outward.length_squared(), 0.08))
}

fn leaves(solid: Solid, at: Vec2, sky: Sky) -> Face {
  among = at * 7 + solid.phase + sin(sky.seconds * 1.3 + solid.phase) * 0.12
  clumps = vec2(noise(among), noise(among + 31)) - 0.5
  Face { color: solid.color * (1 + clumps.x * 0.3), slope: bulge(solid, at) * 0.7 + clumps * 1.1 }
}

// A hipped roof has four faces, which meet at a ridge that's higher than the eaves.
fn roof(solid: Solid, at: Vec2, sky: Sky) -> Face {
  ridge = solid.to_local(lean) * (solid.half.y * 0.55)
  side = (at - ridge).map(x => step(0, x) * 2 - 1)
  half_ridge = vec2(solid.half.x - solid.half.y * 0.8, 0)
  descent = ((at - ridge).abs() - half_ridge) / (solid.half - ridge * side - half_ridge)
  is_end = sky.coverage((descent.y - descent.x) * solid.half.y * 0.7)
  courses = fract(max(descent.x, descent.y) * 5) * sky.sharpness(0.06)
  Face {
    color: solid.color * (1.04 - courses * 0.16),
    slope: vec2(side.x * is_end, side.y * (1 - is_end)) * 0.75,
  }
}

// A mixer's drum is wound with a stripe, which seems to screw along it as `phase` turns it.
fn drum(solid: Solid, at: Vec2, sky: Sky) -> Face {
  around = clamp(at.y / solid.half.y, -1, 1).asin() / tau
  band = stripe(at.x * 2.9 + around + solid.phase, sky.pixel * 3.5)
  Face { color: chalk.mix(solid.color, band), slope: bulge(solid, at) }
}

// A pad with four toes. The print is the same on both sides, so only one side is worked out.
fn distance_to_paw(at: Vec2) -> F32 {
  side = vec2(at.x, abs(at.y))
  toes = min((side - vec2(0.056, 0.023)).length(), (side - vec2(0.02, 0.06)).length()) - 0.02
  min(toes, (side - vec2(-0.026, 0.007)).length() - 0.038)
}
