// The land and the sky above the cutaway. Its ground is at y = 0, and up is negative.
import shading { Rgb, Vec2, abs, exp, floor, fract, noise, saturate, smoothstep, srgb, vec2 }
import ./shapes { clouds, coverage, speckle, wobble }

// The numbers are heights, in cells. Blending two landscapes makes hills rise and wear away.
pub data Landscape { zenith: Rgb, horizon: Rgb, land: Rgb, peaks: F32 = 0.0, trees: F32 = 0.0 }
pub Landscape is vector

pub const lakeside = Landscape {
  zenith: srgb(0x4f93c4),
  horizon: srgb(0xfbe6bb),
  land: srgb(0x1f4a35),
  peaks: 12.0,
  trees: 6.0,
}

// `blur` is the size of a pixel.
pub fn Landscape.color(self, at: Vec2, time: F32, blur: F32) -> Rgb {
  height = -at.y
  var color = @sky(at, time)
  haze = @horizon.mix(@zenith, 0.45)
  color = color.mix(@land.mix(haze, 0.62), coverage(height - @skyline(at.x * 0.7 + 90), blur))
  color = color.mix(@land.mix(haze, 0.25), coverage(height - @skyline(at.x + 300) * 0.55, blur))
  color = color.mix(@horizon, exp(-max(height, 0) * 0.45) * 0.3)
  color = color.mix(@land.mix(haze, 0.1), @forest(at.x * 1.5 + 40, height * 1.5, blur * 1.5))
  color.mix(
    @land * 0.7,
    max(@forest(at.x, height, blur), coverage(height - 0.3 - wobble(at.x * 0.2, 1) * 0.7, blur)),
  )
}

fn Landscape.sky(self, at: Vec2, time: F32) -> Rgb {
  from_sun = (at - vec2(108.0, -15.0)).length()
  sun = exp(-from_sun * 0.09) * 0.45 + smoothstep(2.5, 2.2, from_sun) * 1.5
  cloud = smoothstep(0.52, 0.8, clouds(at * vec2(0.025, 0.17) - vec2(time * 0.03, 0.0)))
  (@zenith.mix(@horizon, exp(at.y * 0.075)) + @horizon * sun).mix(@horizon * 1.05, cloud * 0.6)
}

fn Landscape.skyline(self, x: F32) -> F32 {
  ridges = 1 - abs(wobble(x * 0.045, 2) * 2 - 1) * 0.9 - abs(wobble(x * 0.17, 3) - 0.5) * 0.3
  @peaks * (ridges * (0.4 + wobble(x * 0.02, 4) * 0.8) + wobble(x * 0.9, 5) * 0.03)
}

// A row of conifers, one to a strip, with clearings between the groves.
fn Landscape.forest(self, x: F32, height: F32, blur: F32) -> F32 {
  strip = x / 3
  grove = smoothstep(0.3, 0.6, wobble(floor(strip) * 0.3, 6))
  tall = @trees * (0.5 + speckle(vec2(strip, 0.0)) * 0.7) * grove
  boughs = 0.65 + 0.35 * fract(-height * 1.1)
  coverage(abs(fract(strip) - 0.5) * 3 - min((tall - height) * 0.27 * boughs, 1.4) + blur, blur)
}
