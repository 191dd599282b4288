// The texture of living tissue, which is what a good fossil keeps. It's far finer than the grid.
import math { tau }
import shading { Rgb, Vec2, cos, floor, fract, mix, noise, smoothstep, srgb, vec2 }
import ./shapes { clouds, coverage, drift, speckle, tile, wobble }
import ./specimen { Anatomy, Specimen }

// `broad` is the pattern that the eye can see, from 0.0 (dark) to 1.0 (light), and `fine` is the
// detail that takes a lens, from -1.0 to 1.0. `unit` is the middle of the natural cell that a place
// is in, and `luck` is that cell's own random number. `pearl` is how much it shimmers.
pub data Grain { broad: F32, fine: F32, unit: Vec2, luck: F32, pearl: F32 = 0.0 }

// `blur` is the size of a pixel.
pub fn Grain.of(specimen: Specimen, at: Vec2, anatomy: Anatomy, blur: F32) -> Grain {
  match specimen {
    :bone => bone(at, anatomy, blur)
    :shell => shell(at, anatomy, blur)
    :log => log(at, anatomy, blur)
  }
}

// Stripes that are `period` apart, from -1.0 to 1.0. They fade out once they're too fine to draw.
pub fn stripes(along: F32, period: F32, blur: F32) -> F32 {
  cos(along / period * F32(tau)) * smoothstep(period * 0.5, period * 0.15, blur)
}

// Spongy bone is a web of struts. Dense bone is packed with osteons, which are rings of layers
// around a canal for a blood vessel.
fn bone(at: Vec2, anatomy: Anatomy, blur: F32) -> Grain {
  spongy = specimen.sponginess(specimen.along_bone(at), anatomy.outline)
  scale = vec2(0.33, 0.4)
  cell = tile((at + drift(at * 0.3) * 1.5) * scale)
  from_canal = (at + drift(at * 0.3) * 1.5 - cell.center / scale).length()
  strut = coverage(cell.to_wall - mix(0.02, 0.085, spongy), blur * 0.35)
  canal = coverage(from_canal - 0.16 - cell.luck * 0.14, blur) * (1 - spongy)
  skin = smoothstep(-1.4, -0.9, anatomy.outline)
  inside = mix(0.36 + cell.luck * 0.16, 0.3 + cell.luck * 0.35 + cell.to_wall * 0.9, spongy)
  layers =
    mix(stripes(from_canal, 0.36, blur), stripes(cell.to_wall * 2.7, 0.3, blur) * 0.6, spongy)
  Grain {
    broad: mix(mix(inside, 0.04, max(strut * mix(0.6, 1, spongy), canal)), 0.25, skin),
    fine: mix(layers * (1 - strut), stripes(anatomy.outline, 0.3, blur), skin),
    unit: (cell.center / scale).mix(at, max(skin, strut)),
    luck: cell.luck,
  }
}

// Mother-of-pearl is laid down in sheets of tiny tablets, along each wall.
fn shell(at: Vec2, anatomy: Anatomy, blur: F32) -> Grain {
  coil = specimen.coil(at)
  tablet = tile(at * 1.3)
  crack = coverage(tablet.to_wall - 0.015, blur * 1.3)
  growth_lines = stripes(coil.turns, 1.0 / 117.0, blur / (coil.radius * F32(tau)))
  Grain {
    broad: mix(-0.2, 0.88 + growth_lines * 0.08, smoothstep(0.16, 0.16 + blur * 2, anatomy.cavity)),
    fine: stripes(anatomy.cavity, 0.28, blur) * 0.6 - crack * 0.7,
    unit: at,
    luck: tablet.luck * 0.5 + 0.25,
    pearl: smoothstep(0.1, 0.4, anatomy.cavity),
  }
}

const ring_width: F32 = 2.5
const cells_per_ring: F32 = 5

// Each year adds a ring of wide, pale cells in spring and narrow, dark ones in the fall. Rays cross
// the rings, from the pith to the bark.
fn log(at: Vec2, anatomy: Anatomy, blur: F32) -> Grain {
  from_pith = at - specimen.pith
  reach = from_pith.length() / max(from_pith.length() - anatomy.outline * 0.9, 1)
  radius = mix(from_pith.length(), reach * 30, 0.5) + clouds(at * 0.09) * 2
  years = radius / ring_width + wobble(radius * 0.22, 1) * 1.3
  season = fract(years)
  late_wood = smoothstep(0.45, 0.92, season) * smoothstep(1.0, 0.98 - blur * 0.5, season)

  // Each ring has as many files of cells as will fit around it.
  turn = from_pith.y.atan2(from_pith.x) / F32(tau)
  file = turn * (floor(years) + 1) * 26
  rank = (season + season * season * 0.6) / 1.6 * cells_per_ring + speckle(vec2(file, floor(years)))
  lumen = (vec2(fract(file), fract(rank)) - vec2(0.5, 0.5)).map(x => (x * 2).powi(4))
  walls = (0.5 - smoothstep(0.1, 0.6, lumen.x + lumen.y) * 1.5) * smoothstep(0.3, 0.1, blur)
  rays = smoothstep(0.72, 0.9, noise(from_pith.normalize_or_zero() * 46 + vec2(radius * 0.05, 0.0)))

  bark = smoothstep(-2.9, -2.6, anatomy.outline + noise(at * 0.6) * 0.5)
  wood = 0.7 - late_wood * 0.5 - rays * 0.2 + (wobble(floor(years), 2) - 0.5) * 0.2
  Grain {
    broad: mix(wood, 0.05 + clouds(at * 0.9) * 0.3, bark),
    fine: mix(walls, stripes(anatomy.outline + noise(at) * 0.5, 0.4, blur), bark),
    unit: at + from_pith.normalize_or_zero() * ((0.5 - season) * ring_width * 0.7),
    luck: speckle(vec2(floor(turn * 60), floor(years))),
  }
}

// The color of the tissue as it was in life. A bone's struts, which stone shows dark, were its
// palest part.
pub fn Grain.living_color(self, specimen: Specimen) -> Rgb {
  (dark, light) = match specimen {
    :bone => (srgb(0xfff6dd), srgb(0x8a5a34))
    :shell => (srgb(0x7d5a48), srgb(0xfff0e6))
    :log => (srgb(0x2c170c), srgb(0xe0a862))
  }

  dark.mix(light, @broad.clamp(0, 0.9)) * (1 + @fine * 0.12)
}
