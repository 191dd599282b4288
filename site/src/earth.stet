// The look of the sand and the clay, and of the lake that they settle in.
import shading {
  Rgb, Rgba, Vec2, abs, exp, floor, fract, noise, rgba, saturate, sin, smoothstep, srgb, vec2,
}
import ./bed { Bed, Sediment }
import ./field { Field }
import ./grid
import ./shapes { clouds, coverage, drift, speckle, wobble }

// Its channels are a cell's share of clay, when it was laid, and how far it's below the surface.
pub type Earth { field: Field }

pub fn Earth.new() -> Earth { Earth { field: Field() } }

pub fn Earth.show(self, bed: Bed) {
  @field.write(at => {
    depth = F32(grid.row(at)) + 0.5 - bed.surface(grid.column(at))
    rgba(bed.layers[at].clay, bed.layers[at].laid_at, depth, 0)
  })
}

// How far a place is below the top of the sediment. It's negative in the lake.
pub fn Earth.depth(self, at: Vec2) -> F32 { @field.smooth(at).b + min(at.y - 0.5, 0) }

pub fn Earth.color(self, at: Vec2) -> Rgb {
  layer = @field.smooth(at + drift(at * vec2(0.09, 0.3)) * 1.1)

  // Below the grid, the layers carry on into the dark.
  laid_at = layer.g - max(at.y - F32(grid.height), 0)
  is_clay = smoothstep(0.4, 0.6, layer.r + (noise(at * 2.5) - 0.5) * 0.3)
  sand(at, laid_at).mix(clay(at, laid_at), is_clay) * (0.2 + 0.8 * exp(-at.y * 0.009))
    * smoothstep(150.0, 85.0, at.y)
}

fn sand(at: Vec2, laid_at: F32) -> Rgb {
  streaks =
    wobble(laid_at * 1.5 + noise(at * 0.12) * 1.6, 1) * 0.45 + wobble(laid_at * 0.3, 2) * 0.55
  grains = noise(at * 4.2) * 0.5 + noise(at.rotate(vec2(1.5, 1.4))) * 0.25
  color = srgb(0x96683c).mix(srgb(0xdfba80), streaks) * (0.62 + grains)
  with_pebbles(color, at, smoothstep(0.45, 0.8, wobble(laid_at * 0.22, 3)))
}

fn clay(at: Vec2, laid_at: F32) -> Rgb {
  leaves = wobble(laid_at * 2.6 + noise(at * 0.2), 4)
  srgb(0x474655).mix(srgb(0x7c6a68), wobble(laid_at * 0.4, 5))
    * (0.66 + leaves * 0.42 + noise(at * vec2(0.9, 5.0)) * 0.22)
}

// Each square of a coarse grid may hold a pebble, and more do in the `gravelly` layers.
fn with_pebbles(color: Rgb, at: Vec2, gravelly: F32) -> Rgb {
  square = at * vec2(0.36, 0.48) + drift(at * 0.5) * 0.3
  (luck, tint) = (speckle(square), speckle(square + vec2(50.0, 0.0)))
  radius = (0.12 + tint * 0.2) * smoothstep(0.0, 0.1, 0.04 + gravelly * 0.4 - luck)
  offset = square.map(fract) - vec2(0.35 + tint * 0.3, 0.35 + fract(tint * 17) * 0.3)
  pebble =
    srgb(0x6b5a52).mix(srgb(0xe6d6bb), fract(tint * 7)) * (0.85 - (offset.x + offset.y * 2) * 0.9)
  shadow = coverage((offset - vec2(0.02, 0.06)).length() - radius, 0.06) * saturate(radius * 9)
  (color * (1 - shadow * 0.45)).mix(pebble, coverage(offset.length() - radius + 0.03, 0.03))
}

// ## The lake

// What's falling through the water: a `stream` under the pointer, and the `murk` of a flood. Both
// go from 0.0 to 1.0.
pub data Silt { color: Rgb, stream_x: F32 = 0.0, stream: F32 = 0.0, murk: F32 = 0.0 }

pub fn silt_color(sediment: Sediment) -> Rgb {
  if sediment == :sand { srgb(0xe2bd82) } else { srgb(0x8f8590) }
}

// `above_bed` is how far the place is above the sediment.
pub fn lake(at: Vec2, above_bed: F32, time: F32) -> Rgb {
  slant = at.x - at.y * 0.3
  beams = wobble(slant * 0.11 + time * 0.13, 1) * wobble(slant * 0.31 - time * 0.2, 2)
  water = srgb(0x0b3550).mix(srgb(0x3aa6a8), exp(-at.y * 0.026))
  lit = water + srgb(0xbfeed8) * (beams * 0.3 * exp(-at.y * 0.035) + exp(-at.y * 1.2) * 0.3)
  lit.mix(srgb(0x0a3a38), weeds(at, above_bed, time) * 0.55)
}

// A weed grows in some of the narrow strips that the bed is divided into.
fn weeds(at: Vec2, above_bed: F32, time: F32) -> F32 {
  strip = (at.x + sin(above_bed * 0.3 - time * 1.1 + at.x * 0.1) * above_bed * 0.09) * 0.7
  length = speckle(vec2(strip, 3.0)) * 24 * smoothstep(0.4, 0.8, wobble(floor(strip) * 0.13, 6))
  coverage(
    abs(fract(strip) - 0.5) - 0.36 * saturate(1 - above_bed / (length + 0.01)).sqrt() + 0.06,
    0.06,
  )
}

pub fn Silt.color_at(self, at: Vec2, above_bed: F32, time: F32) -> Rgba {
  billows = clouds(at * 0.12 - vec2(time * 0.5, time * 1.6))

  // The stream widens as it sinks, and spreads into a cloud where it lands.
  spread = 1.6 + at.y * 0.07 + 16 * exp(-above_bed * 0.22)
  stream = @stream * exp(-((at.x - @stream_x + (billows - 0.5) * spread * 1.6) / spread).powi(2))
  murk = @murk * billows * (0.5 + exp(-above_bed * 0.06))
  grains = smoothstep(0.72, 0.9, noise(at * vec2(2.6, 1.3) - vec2(0.0, time * 40)))
  (@color * (0.6 + billows * 0.6 + grains * 0.4)).with_alpha(
    saturate((stream + murk) * (0.8 + grains))
  )
}
