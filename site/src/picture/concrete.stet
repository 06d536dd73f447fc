// The slabs. Each is one quad, whose shader looks up the unit that was placed at each pixel.
import gpu
import shading {
  Quad, Rgb, Rgba, Vec2, abs, fract, noise, random, saturate, smoothstep, srgb, vec2, white,
}
import ../rules/slab { Slab }
import ../rules/timing { curing_time, ticks_per_unit }
import ../town/plant
import ../town/spread { Spread }
import ../town/world { World }
import ./sky { Sky }

const gravel = srgb(0xb39a74)
const rebar = srgb(0x7a4a32)
const crack = srgb(0x211e1f)
const rust = srgb(0xb9803f)

// Each plant digs its own sand, so a slab shows which one each load came from.
const mixes = [srgb(0xd2ccc1), srgb(0xbac4cc), srgb(0xd0c1be), srgb(0xbcc9bf), srgb(0xc5bfce)]

// One unit, as the shader needs it. Its band runs from unit `band_start` up to unit `band_end`.
pub data Stripe {
  color: Rgb,
  dryness: F32,
  band_start: F32,
  band_end: F32,
  starts_at_seam: Bool,
  ends_at_seam: Bool,
}

// A slab's stripes start at `first`, in one list for all slabs. `poured` counts its units, with
// the latest one still spreading.
pub data Surface { spread: Spread, first: Int, volume: F32, poured: F32, overgrowth: F32 }

pub fn surfaces_of(world: World) -> (List<Surface>, List<Stripe>) {
  var surfaces = List<Surface>(), stripes = List<Stripe>()
  for id, site in world.town.sites {
    slab = world.town.slab(id)
    surfaces.push(Surface {
      spread: Spread.of(site),
      first: stripes.size,
      volume: F32(slab.volume),
      poured: units_spread(slab, world),
      overgrowth: site.overgrowth(world.time()),
    })

    stripes.append(stripes_of(slab, world.town.now()))
  }

  (surfaces, stripes)
}

pub fn units_spread(slab: Slab, world: World) -> F32 {
  last = slab.last_placed_at() else return 0
  F32(slab.units.size - 1) + saturate(F32(world.time() - F64(last)) / F32(ticks_per_unit))
}

fn stripes_of(slab: Slab, now: Int) -> List<Stripe> {
  var stripes = List<Stripe>()
  for number, band in slab.bands() {
    (start, end) = (stripes.size, stripes.size + band.units)
    tone = 0.64 + F32(number % 2) * 0.26 + random(band.first.trip) * 0.12
    for unit in slab.units[start..end] {
      stripes.push(Stripe {
        color: mixes[plant.of_truck(unit.truck)] * tone,
        dryness: saturate(F32(now - unit.placed_at) / F32(curing_time)),
        band_start: F32(start),
        band_end: F32(end),
        starts_at_seam: band.first.has_seam,
        ends_at_seam: slab.units.get(end)?.has_seam == true,
      })
    }
  }

  stripes
}

// ## Shaders

pub fn Surface.quad(self) -> Quad {
  reach = @spread.half + 0.3
  Quad {
    center: @spread.center,
    across: @spread.along * reach.x,
    down: @spread.along.perpendicular() * reach.y,
  }
}

pub fn Surface.color_at(self, at: Vec2, stripes: gpu.Buffer<Stripe>, sky: Sky) -> Rgba {
  outside = @spread.distance_to(at)
  bare = smoothstep(0, 0.05, noise(at * 1.6) * 0.6 + noise(at * 7) * 0.3 + 0.1 - @overgrowth)
  trampled = smoothstep(0.28, 0.08, outside + (noise(at * 5) - 0.5) * 0.2) * bare
  bed = @bed_at(at, outside, sky)
  if @poured == 0 or outside > sky.pixel { return bed.with_alpha(trampled) }

  // Places along the slab are measured in units, and `unit_length` turns those into tiles.
  unit = @spread.share_at(at) * @volume
  unit_length = @spread.half.x * 2 / @volume
  ahead = if @poured == @volume { -9 } else { (unit - @poured) * unit_length }
  stripe = stripes.items()[@first + min(unit, @poured - 0.001).to_int_clamped(0, 999)]
  to_start = if stripe.band_start == 0 { 9 } else { (unit - stripe.band_start) * unit_length }
  to_end = (stripe.band_end - unit) * unit_length
  var color = stripe.troweled(at, to_start, sky)
  color *= (1 + smoothstep(-0.16, -0.04, ahead) * 0.45 - smoothstep(-0.05, 0, ahead) * 0.7)
    * (1 - smoothstep(-0.05, 0, outside) * 0.25)
  if stripe.starts_at_seam { color = cracked(color, at, to_start, sky) }
  if stripe.ends_at_seam { color = cracked(color, at, -to_end, sky) }

  shaded_bed = bed * (0.6 + smoothstep(0, 0.14, max(ahead, outside * 9)) * 0.4)
  shaded_bed.mix(color, sky.coverage(max(ahead, outside))).with_alpha(bare)
}

// The gravel under a slab, and the steel that's laid on it.
fn Surface.bed_at(self, at: Vec2, outside: F32, sky: Sky) -> Rgb {
  stones = gravel
    * (0.8 + noise(at * 1.5) * 0.2 + noise(at.rotate(vec2(19, 13))) * 0.3 * sky.sharpness(0.05))
  mesh = (@spread.to_local(at) * 3).map(x => abs(fract(x) - 0.5) / 3)
  stones.mix(rebar, sky.coverage(max(min(mesh.x, mesh.y) - 0.012, outside + 0.06)) * 0.85)
}

// Wet concrete is dark and glossy. Each load laps a little over the one before, and leaves a line.
fn Stripe.troweled(self, at: Vec2, to_start: F32, sky: Sky) -> Rgb {
  grain =
    noise(at * 2.5) * 0.1 + (noise(at.rotate(vec2(27, 16))) - 0.5) * 0.1 * sky.sharpness(0.035)
  brushed = (noise(vec2(to_start * 26, (at.x + at.y) * 1.5)) - 0.5) * 0.1 * sky.sharpness(0.04)
  wetness = smoothstep(1, 0, @dryness + (noise(at * 1.7) - 0.5) * @dryness * (1 - @dryness))
  gloss =
    smoothstep(0.55, 0.85, noise(at * vec2(2.2, 5) + sky.seconds * 0.15)) * wetness.powi(3) * 0.07
  lap = 1 - sky.coverage(to_start - 0.024) * 0.4
  @color * ((0.95 + grain + brushed) * (1 - wetness * 0.62) * lap) + white * gloss
}

// A seam is a jagged crack, with rust from the steel bleeding out on both sides.
fn cracked(color: Rgb, at: Vec2, to_seam: F32, sky: Sky) -> Rgb {
  distance = abs(to_seam + (noise(at * 9) - 0.5) * 0.09)
  stain = smoothstep(0.07 + noise(at * 4) * 0.14, 0.02, distance)
  color
    .mix(rust * 0.7, stain * 0.8)
    .mix(crack, sky.coverage(distance - 0.022 - noise(at * 14) * 0.022))
}
