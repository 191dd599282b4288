// The color of each mineral.
import shading { Rgb, saturate, smoothstep, srgb }
import ./mineral { Mineral }

// A mineral's color in its shadows, in the mass, and in its palest bands.
pub data Shades { dark: Rgb, mid: Rgb, light: Rgb }
pub Shades is vector

pub fn Shades.of(mineral: Mineral) -> Shades {
  match mineral {
    :silica => shades(0x101d38, 0x6894c4, 0xeef3f6)
    :calcite => shades(0x3a1904, 0xd8962c, 0xfbeec8)
    :iron => shades(0x220507, 0xb52c1a, 0xf7b68a)
    :copper => shades(0x02201e, 0x12977a, 0xbdf0d6)
    :manganese => shades(0x150a26, 0x82429e, 0xf3c4de)
  }
}

fn shades(dark: u32, mid: u32, light: u32) -> Shades {
  Shades { dark: srgb(dark), mid: srgb(mid), light: srgb(light) }
}

// `tone` goes from 0.0 (dark) to 1.0 (light). Squaring it makes the steps look even.
pub fn Shades.at(self, tone: F32) -> Rgb {
  @dark.mix(@mid, saturate(tone / 0.6).powi(2)).mix(@light, smoothstep(0.52, 1.08, tone))
}
