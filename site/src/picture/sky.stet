// The light of the hour. Every shader colors its pixels by it, which makes them look like one
// place.
import graphics { Texture }
import math { tau }
import shading { Camera2d, Rgb, Vec2, Vec3, cos, noise, rgb, saturate, sin, smoothstep, vec2, vec3 }

// `shadow` is where the shadow of something 1.0 high falls, and `night` runs from 0.0 to 1.0.
// `seconds` drives what moves for show, such as ripples, and `pixel` is a pixel's width in tiles.
pub data Sky {
  view: Camera2d,
  pixel: F32,
  seconds: F32,
  sunlight: Rgb,
  skylight: Rgb,
  shadow: Vec2,
  night: F32,
}

// It's summer, so the night is short. `hours` runs from 0.0 to 24.0.
pub fn Sky.new(hours: F32, seconds: F32, view: Camera2d, pixel: F32) -> Sky {
  turn = (hours - 12.5) / 24 * tau
  height = cos(turn) + 0.42
  (day, night) = (smoothstep(0.1, 0.8, height), smoothstep(0.2, -0.2, height))
  sunlight = rgb(1.0, 0.62, 0.24).mix(rgb(0.74, 0.66, 0.52), day).mix(rgb(0.03, 0.045, 0.08), night)
  skylight = rgb(0.33, 0.38, 0.5).mix(rgb(0.42, 0.49, 0.62), day).mix(rgb(0.06, 0.09, 0.27), night)
  shadow = vec2(sin(turn) * 1.2 + 0.15, 0.42) * (1.25 - day * 0.45)
  Sky { view, pixel, seconds, sunlight, skylight, shadow, night }
}

// How much of a pixel a shape covers, given the distance from its edge, which is negative inside.
pub fn Sky.coverage(self, distance: F32) -> F32 { saturate(0.5 - distance / @pixel) }

// Details that are `size` tiles wide fade out before they're small enough to shimmer.
pub fn Sky.sharpness(self, size: F32) -> F32 { smoothstep(0.7, 2.2, size / @pixel) }

pub fn Sky.cloud_at(self, at: Vec2) -> F32 {
  drifted = at * 0.09 - vec2(0.022, 0.008) * @seconds
  smoothstep(0.56, 0.78, noise(drifted) * 0.75 + noise(drifted * 3.1) * 0.25) * 0.42
}

// `shade` has the shadows on the ground in red, and the clouds' in green. `lamps` has lamplight.
pub data Light { sky: Sky, shade: Texture, lamps: Texture }

fn Light.uv(self, at: Vec2) -> Vec2 { (at - @sky.view.top_left) / @sky.view.size }

pub fn Light.on_ground(self, color: Rgb, at: Vec2) -> Rgb {
  shade = @shade.sample(@uv(at))
  @shine(color, at, (1 - shade.r) * (1 - shade.g), 1 - shade.r * 0.1)
}

// Lights a face that stands above the shadows. In `normal`, z is up.
pub fn Light.on_face(self, color: Rgb, at: Vec2, normal: Vec3) -> Rgb {
  to_sun = vec3(-@sky.shadow.x, -@sky.shadow.y, 1).normalize_or_zero()
  bounced = (1 - normal.z) * 0.4  // Walls also catch the light that comes off the ground.
  sunward = (saturate(normal.dot(to_sun) * 0.85 + 0.2) + bounced) / (to_sun.z * 0.85 + 0.2)
  @shine(color, at, sunward * (1 - @shade.sample(@uv(at)).g), 0.92 + normal.z * 0.08)
}

fn Light.shine(self, color: Rgb, at: Vec2, sun: F32, open_sky: F32) -> Rgb {
  lamps = @lamps.sample(@uv(at)).rgb()
  lamplight = lamps / (lamps * 0.6 + 1)

  // A little lamplight hangs in the air, so that headlights show even on a dark road.
  color * (@sky.sunlight * sun + @sky.skylight * open_sky + lamplight) + lamplight * 0.03
}
