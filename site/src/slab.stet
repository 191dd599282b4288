// The look of the fossil once it's out of the ground: its rough outside, and its cut face.
import shading {
  Rgb, Rgba, Vec2, exp, gray, noise, saturate, smoothstep, sqrt, srgb, transparent, vec2, vec3,
  white,
}
import ./remains { Remains }
import ./shapes { clouds, coverage, wobble }
import ./specimen { Specimen }
import ./stone { Face, Spot }

// The rock that clings to the fossil is about this thick.
const rind: F32 = 0.9

// How far the slab's far face is from its near one, as it's seen.
const thickness = vec2(0.9, 1.7)

fn rock_edge(shown: Specimen, at: Vec2) -> F32 {
  shown.anatomy(at - specimen.middle).outline - rind * (0.4 + clouds(at * 0.5) * 1.2)
}

// The outside is a lumpy dome, lit from the top left.
pub fn outside(shown: Specimen, at: Vec2, blur: F32) -> Rgba {
  cover = coverage(rock_edge(shown, at), blur)
  if cover == 0 { return transparent }

  here = dome(shown, at)
  slope =
    vec2(dome(shown, at + vec2(0.3, 0.0)) - here, dome(shown, at + vec2(0.0, 0.3)) - here) / 0.3
  facing = vec3(-slope.x, -slope.y, 1.0).normalize_or_zero().dot(vec3(-0.45, -0.6, 0.66))
  rock = srgb(0x6b4a32).mix(srgb(0xc9ad84), clouds(at * 0.14)) * (0.8 + noise(at * 3.5) * 0.4)
  (rock * (0.07 + saturate(facing).powi(2) * 1.15)).with_alpha(cover)
}

fn dome(shown: Specimen, at: Vec2) -> F32 {
  inside = max(rind * 2 - shown.anatomy(at - specimen.middle).outline, 0)
  10 * sqrt(1 - exp(inside * -0.14)) + clouds(at * 0.3) * 1.5 + noise(at * 1.7) * 0.12
}

// The table under the lamp, with the slab's shadow and its edge.
pub fn backdrop(shown: Specimen, at: Vec2, blur: F32) -> Rgb {
  pool = exp(-((at - specimen.middle) / vec2(shown.reach_x + 22, 52.0)).length_squared() * 1.3)
  felt = srgb(0x07080b).mix(srgb(0x333844), pool) * (0.88 + noise(at * 6) * 0.24)
  shadow = smoothstep(6.0, -2.0, shown.anatomy(at - specimen.middle - thickness * 2).outline)
  side = srgb(0x3f2f22) * (0.4 + clouds(at * vec2(1.6, 0.7)))
  (felt * (1 - shadow * 0.9)).mix(side, coverage(rock_edge(shown, at - thickness), blur))
}

// `shine` is how well this spot is polished, and `lamp` is where the lamp's reflection lies.
pub fn cut_face(spot: Spot, remains: Remains, shine: F32, lamp: Vec2) -> Rgba {
  edge = rock_edge(spot.specimen, spot.at)
  if edge > spot.blur { return transparent }

  rock = Face { color: srgb(0x8a6c4a) * (0.3 + clouds(spot.at * 3) * 1.1), gloss: 0.5 }
  inside = spot.face(remains)
  fossil = Face { color: spot.with_crust(inside.color, remains), gloss: inside.gloss }
  face = rock + (fossil - rock) * coverage(spot.anatomy.outline, spot.blur)
  color = frosted(face, spot).mix(polished(face, spot.at, lamp), shine)
  (color * (1 - smoothstep(-0.5, 0.0, edge) * 0.45)).with_alpha(coverage(edge, spot.blur))
}

// A sawn face scatters the light, and has the arcs of the blade on it.
fn frosted(face: Face, spot: Spot) -> Rgb {
  arcs = wobble((spot.at - vec2(-40.0, 52.0)).length() * 2.2, 3) * 0.13 + noise(spot.at * 7) * 0.05
  face.color.mix(face.color * 0.22 + gray(0.2 + arcs), 0.1 + face.gloss * 0.85)
}

// A polished one mirrors the lamp, as a broad stripe with a narrow one beside it.
fn polished(face: Face, at: Vec2, lamp: Vec2) -> Rgb {
  across = (at - lamp).dot(vec2(0.83, 0.56))
  stripes = smoothstep(5.5, 2.5, across.abs()) + smoothstep(1.4, 0.3, (across - 8.5).abs()) * 0.7
  nearness = exp(-(at - lamp).length_squared() / 1500)
  face.color * (0.92 + nearness * 0.22) + white * (stripes * nearness * face.gloss * 0.06)
}
