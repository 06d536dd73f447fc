// How concrete spreads over a slab: from one end to the other, behind a bowed and lumpy front. The
// picture and the dog both go by this, so paw prints are only found where the concrete was wet.
import shading { Vec2, noise, vec2 }
import ./site { Site }

// The concrete stops this far inside its plot, which leaves room for the forms.
const margin: F32 = 0.14

// The pour runs in the direction `along`, and `half` is half the slab's length and width.
pub data Spread { center: Vec2, along: Vec2, half: Vec2, seed: F32 }

pub fn Spread.of(site: Site) -> Spread {
  size = site.plot.size()
  axis = if size.x >= size.y { vec2(1, 0) } else { vec2(0, 1) }
  Spread {
    center: site.plot.center(),
    along: if site.id % 2 == 0 { axis * -1 } else { axis },
    half: vec2(max(size.x, size.y), min(size.x, size.y)) / 2 - margin,
    seed: F32(site.id % 97) * 7.3,
  }
}

pub fn Spread.to_local(self, at: Vec2) -> Vec2 { (at - @center).rotate(vec2(@along.x, -@along.y)) }

// The distance from the slab's edge, which is negative inside it.
pub fn Spread.distance_to(self, at: Vec2) -> F32 {
  beyond = @to_local(at).abs() - @half
  max(beyond.x, beyond.y)
}

// How much of the slab has been poured, from 0.0 to 1.0, when the concrete reaches a point.
pub fn Spread.share_at(self, at: Vec2) -> F32 {
  local = @to_local(at)
  straight = local.x / @half.x / 2 + 0.5
  bow = ((local.y / @half.y).powi(2) - 0.33) * @half.y * 0.24
  lumps = (noise(vec2(local.x * 0.9, local.y * 1.1) + @seed) - 0.5) * 0.42

  // The front straightens out at both ends, to meet the forms.
  straight + (bow + lumps) * 4 * straight * (1 - straight) / (@half.x * 2)
}

// A point on the front when `share` has been poured, where `across` runs from -1.0 to 1.0.
pub fn Spread.front_at(self, share: F32, across: F32) -> Vec2 {
  var at = @center + vec2((share * 2 - 1) * @half.x, across * @half.y).rotate(@along)
  for _ in 0..4 { at += @along * ((share - @share_at(at)) * @half.x * 1.6) }
  at
}
