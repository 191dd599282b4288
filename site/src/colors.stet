// The color of each mineral.
import shading { Rgb, saturate, srgb }
import ./mineral { Mineral }

// A mineral's color in its shadows, in the mass, and in its palest bands.
pub data Shades { dark: Rgb, mid: Rgb, light: Rgb }
pub Shades is vector

pub fn Shades.of(mineral: Mineral) -> Shades {
  match mineral {
    :silica => shades(0x14264a, 0x6fa3d8, 0xf2f8ff)
    :calcite => shades(0x4d2305, 0xeba628, 0xfff3c8)
    :iron => shades(0x2e0507, 0xcf2f1c, 0xffb98c)
    :copper => shades(0x022826, 0x0fae8a, 0xc4fbe0)
    :manganese => shades(0x1b0a30, 0x9a45b8, 0xffc6e4)
  }
}

fn shades(dark: u32, mid: u32, light: u32) -> Shades {
  Shades { dark: srgb(dark), mid: srgb(mid), light: srgb(light) }
}

// `tone` goes from 0.0 (dark) to 1.0 (light). Squaring it makes the steps look even.
pub fn Shades.at(self, tone: F32) -> Rgb {
  @dark.mix(@mid, saturate(tone / 0.6).powi(2)).mix(@light, saturate((tone - 0.6) / 0.4).powi(2))
}
