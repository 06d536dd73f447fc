// The meadows, the river and the farmland beyond the map.
import shading { Rgb, Vec2, abs, floor, fract, noise, sin, smoothstep, srgb, vec2 }
import ../town/grid { columns, rows }
import ../town/land { distance_to_river }
import ./sky { Sky }

const lush = srgb(0x74a25a)
const dry = srgb(0xa5b86a)
const wheat = srgb(0xd9bf6a)
const plowed = srgb(0x9c7f5a)
const hedge = srgb(0x3f7342)
const sand = srgb(0xdccb98)
const shallows = srgb(0x6cc0bc)
const depths = srgb(0x2f86a6)
const petals = srgb(0xfff4cf)

pub fn color_at(at: Vec2, sky: Sky) -> Rgb {
  to_water = distance_to_river(at) + (noise(at * 2.2) - 0.5) * 0.14
  if to_water < -sky.pixel { return water(at, to_water, sky) }

  farmed = smoothstep(2.0, 2.1, distance_beyond_map(at)) * smoothstep(0.9, 1.0, to_water)
  land = meadow(at, sky).mix(field(at, sky), farmed)
  bank = sand * (0.8 + smoothstep(0, 0.1, to_water) * 0.2)
  shore = land.mix(bank, sky.coverage(to_water - 0.1 - noise(at * 0.9) * 0.2))
  shore.mix(petals, sky.coverage(to_water) * 0.8)
}

fn distance_beyond_map(at: Vec2) -> F32 {
  half = vec2(F32(columns), F32(rows)) / 2
  outside = (at - half).abs() - half
  max(outside.x, outside.y)
}

// A number from 0.0 to 1.0 for the whole-numbered point `cell`.
pub fn hash(cell: Vec2) -> F32 {
  shading.random(
    cell.x.to_int_clamped(-99_999, 99_999) *% 7919 +% cell.y.to_int_clamped(-99_999, 99_999)
  )
}

fn meadow(at: Vec2, sky: Sky) -> Rgb {
  patches = noise(at * 0.22) * 0.65 + noise(at.rotate(vec2(0.7, 0.5))) * 0.35
  blades = (noise((at * vec2(15, 7)).rotate(vec2(0.8, 0.6))) - 0.5) * sky.sharpness(0.07)
  grass = lush.mix(dry, smoothstep(0.3, 0.75, patches)) * (1 + blades * 0.16)

  // Daisies grow where the grass is dry, with at most one to a cell.
  cell = (at * 3).map(floor)
  luck = hash(cell)
  daisy = (cell + vec2(fract(luck * 37), fract(luck * 91)) * 0.6 + 0.2) / 3
  if luck > patches - 0.48 { return grass }
  grass.mix(petals, sky.coverage((at - daisy).length() - 0.028) * 0.85)
}

fn field(at: Vec2, sky: Sky) -> Rgb {
  across = at.rotate(vec2(0.992, 0.125)) / vec2(6, 4.5)
  luck = hash(across.map(floor))
  crop = if luck < 0.35 {
    wheat
  } else if luck < 0.5 {
    plowed
  } else {
    lush.mix(dry, fract(luck * 9))
  }

  furrows = sin(if fract(luck * 17) < 0.5 { across.x * 110 } else { across.y * 82 })
  to_hedge = min((0.5 - abs(fract(across.x) - 0.5)) * 6, (0.5 - abs(fract(across.y) - 0.5)) * 4.5)
  (crop * (0.95 + furrows * 0.07 * sky.sharpness(0.15))).mix(
    hedge,
    sky.coverage(to_hedge - 0.05 - noise(at * 4) * 0.09),
  )
}

fn water(at: Vec2, to_water: F32, sky: Sky) -> Rgb {
  downstream = vec2(to_water * 5 + at.x * 2, at.y * 1.3 - sky.seconds * 0.7)
  ripples = noise(downstream) * 0.6 + noise(downstream * 2.3 + vec2(sky.seconds * 0.4, 0)) * 0.4
  foam =
    smoothstep(-0.07 - ripples * 0.07, 0, to_water) * 0.7 + smoothstep(0.7, 0.76, ripples) * 0.2
  shallows.mix(depths, smoothstep(0, -0.75, to_water + (ripples - 0.5) * 0.25)).mix(petals, foam)
}
