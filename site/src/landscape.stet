// The land and the sky above the cutaway. Its ground is at y = 0, and up is negative.
// Each mineral comes from its own kind of country, so the landscape follows the water.
import shading { Rgb, Vec2, abs, exp, floor, fract, noise, saturate, sin, smoothstep, srgb, vec2 }
import ./mineral { Mineral }
import ./shapes { clouds, coverage, speckle, wobble }

// The numbers are heights, in cells. Blending two landscapes makes hills rise and wear away.
pub data Landscape {
  zenith: Rgb,
  horizon: Rgb,
  land: Rgb,
  sun: F32,
  peaks: F32 = 0.0,
  mesas: F32 = 0.0,
  volcano: F32 = 0.0,
  trees: F32 = 0.0,
  sea: F32 = 0.0,
}

pub Landscape is vector

fn country(zenith: u32, horizon: u32, land: u32, sun: F32) -> Landscape {
  Landscape { zenith: srgb(zenith), horizon: srgb(horizon), land: srgb(land), sun }
}

pub const lakeside = Landscape { ..country(0x4f93c4, 0xfbe6bb, 0x1f4a35, 15), peaks: 12, trees: 6 }

pub fn Landscape.of(mineral: Mineral) -> Landscape {
  match mineral {
    :silica => Landscape {
      ..country(0x22305c, 0xe79a78, 0x1b1c2e, 4),
      peaks: 6,
      volcano: 14,
      trees: 2.5,
    }
    :calcite => Landscape { ..country(0x2286cf, 0xfff0c4, 0x2c6a4c, 18), peaks: 13, sea: 4.5 }
    :iron => Landscape { ..country(0xb0563c, 0xffd28a, 0x6e2414, 16), peaks: 2, mesas: 12 }
    :copper => Landscape { ..country(0x1d6a8c, 0xd8f4ea, 0x12403e, 17), peaks: 21, trees: 4 }
    :manganese => Landscape { ..country(0x241848, 0xe08cb4, 0x150f24, 8), peaks: 5, trees: 11 }
  }
}

// `blur` is the size of a pixel.
pub fn Landscape.color(self, at: Vec2, time: F32, blur: F32) -> Rgb {
  height = -at.y
  haze = @horizon.mix(@zenith, 0.5)
  var color = @with_eruption(@sky(at, time), at, time)
  color = color.mix(@far_hills(at, haze), coverage(height - @skyline(at.x * 0.7 + 90), blur))
  color = color.mix(@volcano_side(at, haze), coverage(height - @cone(at.x), blur))
  color = color.mix(@land.mix(haze, 0.16), coverage(height - @skyline(at.x + 300) * 0.55, blur))
  color = color.mix(@horizon, exp(-max(height, 0) * 0.45) * 0.2)
  color = color.mix(@land.mix(haze, 0.07), @forest(at.x * 1.5 + 40, height * 1.5, blur * 1.5))

  turf = coverage(height - 0.3 - wobble(at.x * 0.2, 1) * 0.7, blur)
  color = color.mix(@land * 0.7, max(@forest(at.x, height, blur), turf))
  @with_sea(color, at, time, blur)
}

fn Landscape.sky(self, at: Vec2, time: F32) -> Rgb {
  from_sun = (at - vec2(122.0, -@sun)).length()
  sun = exp(-from_sun * 0.09) * 0.45 + smoothstep(2.5, 2.2, from_sun) * 1.5
  cloud = smoothstep(0.52, 0.8, clouds(at * vec2(0.025, 0.17) - vec2(time * 0.08, 0.0)))
  (@zenith.mix(@horizon, exp(at.y * 0.11)) + @horizon * sun).mix(@horizon, cloud * 0.45)
}

fn Landscape.skyline(self, x: F32) -> F32 {
  ridges = 1 - abs(wobble(x * 0.045, 2) * 2 - 1) * 0.9 - abs(wobble(x * 0.17, 3) - 0.5) * 0.3
  plateau = wobble(x * 0.12, 7)
  cliffs = smoothstep(0.52, 0.56, plateau) * 0.55 + smoothstep(0.3, 0.55, plateau) * 0.45
  @peaks * (ridges * (0.4 + wobble(x * 0.02, 4) * 0.8) + wobble(x * 0.9, 5) * 0.03)
    + @mesas * cliffs
}

// Only the peaks of a high range have snow.
fn Landscape.far_hills(self, at: Vec2, haze: Rgb) -> Rgb {
  snow =
    smoothstep(-9.0, -10.0, at.y + noise(at * vec2(0.7, 0.3)) * 4) * smoothstep(13.0, 18.0, @peaks)
  (@land.mix(haze, 0.42) * (1 - wobble(at.y * 1.3, 3) * @mesas * 0.02)).mix(
    srgb(0xf2f8ff),
    snow * 0.85,
  )
}

const vent_x: F32 = 84

fn Landscape.cone(self, x: F32) -> F32 {
  @volcano * (min(exp((2.5 - abs(x - vent_x)) * 0.075), 1) + wobble(x * 0.6, 8) * 0.04)
}

// Lava runs down from the vent.
fn Landscape.volcano_side(self, at: Vec2, haze: Rgb) -> Rgb {
  below_vent = max(at.y + @volcano, 0)
  course = (at.x - vent_x) / (below_vent + 2.5) + noise(at * 0.4) * 0.3
  lava =
    smoothstep(0.68, 0.85, wobble(course * 5, 9)) * exp(-below_vent * 0.3) + exp(-below_vent * 2)
  @land.mix(haze, 0.12) + srgb(0xff6a1c) * (lava * saturate(@volcano / 10 - 0.3) * 1.6)
}

// The ash leans away on the wind, and is lit from below.
fn Landscape.with_eruption(self, sky: Rgb, at: Vec2, time: F32) -> Rgb {
  rise = max(-at.y - @volcano, 0)
  billows = clouds(at * 0.3 + vec2(-time * 0.3, time * 0.6))
  off_center = abs(at.x - vent_x - rise * rise * 0.13) / (2.5 + rise * 1.3)
  ash = smoothstep(0.1, -0.2, off_center - billows * 1.5) * saturate(@volcano / 7 - 1)
  sky.mix(
    srgb(0x4a4356) * (0.3 + billows * 1.2) + srgb(0xff5a14) * exp(-rise * 0.6),
    ash * smoothstep(-1.0, 0.0, -at.y - @volcano),
  )
}

// A row of conifers, one to a strip, with clearings between the groves.
fn Landscape.forest(self, x: F32, height: F32, blur: F32) -> F32 {
  strip = x / 3
  grove = smoothstep(0.3, 0.6, wobble(floor(strip) * 0.3, 6) + @trees * 0.03 - 0.18)
  tall = @trees * (0.5 + speckle(vec2(strip, 0.0)) * 0.7) * grove
  boughs = 0.65 + 0.35 * fract(-height * 1.1)
  coverage(abs(fract(strip) - 0.5) * 3 - min((tall - height) * 0.24, 1.5) * boughs + blur, blur)
}

fn Landscape.with_sea(self, land: Rgb, at: Vec2, time: F32, blur: F32) -> Rgb {
  depth = at.y + @sea * (1 + sin(at.x * 0.5 + time * 1.5) * 0.03 + sin(at.x * 0.21 - time) * 0.04)
  ripples = smoothstep(0.6, 0.9, noise(at * vec2(0.25, 2.2) + vec2(time * 0.4, 0.0)))
  water = srgb(0x0f6f96).mix(srgb(0x54d6d0), exp(-depth * 0.45)) + @horizon * (ripples * 0.14)
  land.mix(water, coverage(blur - depth, blur))
}
