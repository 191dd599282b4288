// The inside of the specimen at any place: living tissue, its copy in stone, agate, crystal or rot.
import shading { Rgb, Rgba, Vec2, cos, mix, noise, rgb, saturate, smoothstep, srgb, vec2, white }
import ./colors { Shades }
import ./grain { Grain, stripes }
import ./mineral { mineral_count }
import ./remains { Remains, Tissue }
import ./shapes { clouds, coverage, drift, tile, wobble }
import ./specimen { Anatomy, Specimen }

// `gloss` is how well it would take a polish, from 0.0 to 1.0.
pub data Face { color: Rgb, gloss: F32 = 0.0 }
pub Face is vector

// A place on the specimen's cut face, as a shader sees it. `blur` is the size of a pixel, and
// `glint` changes as the light moves, which makes crystals and mother-of-pearl flash.
pub data Spot { specimen: Specimen, at: Vec2, anatomy: Anatomy, blur: F32, glint: F32 }

pub fn Spot.new(shown: Specimen, at: Vec2, blur: F32, glint: F32) -> Spot {
  Spot { specimen: shown, at, anatomy: shown.anatomy(at - specimen.middle), blur, glint }
}

pub fn Spot.face(self, remains: Remains) -> Face {
  tissue = remains.tissue_at(@at + drift(@at * 0.9) * 0.7)
  lost = max(coverage(@anatomy.cavity, @blur), coverage(0.5 - tissue.rotted, @blur * 0.6))
  var face = Face { color: shading.black }
  if lost < 1 { face += @textured(remains, tissue) * (1 - lost) }
  if lost > 0 { face += @hollow(remains, tissue) * lost }
  face
}

const mineral_shades: [Shades; 5] = [
  Shades.of(:silica),
  Shades.of(:calcite),
  Shades.of(:iron),
  Shades.of(:copper),
  Shades.of(:manganese),
]

// Blending the minerals of a cell would give mud. So each spot is nearly all one of them, chosen by
// lot, and a mineral wins about as many spots as its share of the deposit. Spots that have nearly
// the same `lot` draw the same mineral.
fn pick_mineral(amounts: [F32; 5], lot: Vec2) -> Shades {
  most = max(max(max(amounts[0], amounts[1]), max(amounts[2], amounts[3])), max(amounts[4], 1e-4))
  var sum = mineral_shades[0] * 1e-12, total: F32 = 1e-12
  for k in 0..mineral_count {
    luck = 0.3 + noise(lot + vec2(17.3, 5.1) * F32(k))
    weight = (amounts[k] / most * luck.powi(3)).powi(5)
    (sum, total) = (sum + mineral_shades[k] * weight, total + weight)
  }

  sum / total
}

// ## Where the texture is still there

// Where copies meet fresh tissue, stone takes over one natural cell at a time, and each has a lucky
// number that says when.
fn Spot.textured(self, remains: Remains, tissue: Tissue) -> Face {
  grain = Grain.of(@specimen, @at - specimen.middle, @anatomy, @blur)
  is_stone = smoothstep(0.0, 0.1, tissue.copied - 0.3 - grain.luck * 0.5)
  var face = Face { color: @decaying(grain, tissue.freshness) } * (1 - is_stone)
  if is_stone > 0 {
    face += Face { color: @replica(remains, grain, tissue.freshness), gloss: 1 } * is_stone
  }

  face
}

// Tissue browns as it loses its freshness, and mold spots it toward the end.
fn Spot.decaying(self, grain: Grain, freshness: F32) -> Rgb {
  living = grain.living_color(@specimen)
  mold = smoothstep(0.0, 0.35, clouds(@at * 0.8) * 0.55 - freshness + 0.1)
  (living * srgb(0x9a8450).mix(white, freshness)).mix(srgb(0x2b2a14), mold * 0.85)
}

fn Spot.replica(self, remains: Remains, grain: Grain, freshness: F32) -> Rgb {
  unit = grain.unit + specimen.middle
  shades = pick_mineral(
    remains.minerals_at(unit),
    unit * 0.16 + drift(unit * 0.7) * 0.8 + vec2(grain.luck * 0.6, 0.0),
  )
  @copy_in(shades, grain, freshness)
}

// The fresher the tissue was when it was copied, the finer the detail that the copy has.
fn Spot.copy_in(self, shades: Shades, grain: Grain, freshness: F32) -> Rgb {
  crisp = smoothstep(0.05, 0.55, freshness)
  tone = mix(0.5, grain.broad, 0.5 + crisp * 0.5) + grain.fine * crisp * 0.13
  color = shades.at(tone + (clouds(@at * 0.13) - 0.5) * 0.45 + @mottling())
  hue = @anatomy.cavity * 0.4 + grain.luck * 0.2 + clouds(@at * 0.12) * 2 + @glint * 0.3
  color.mix(color * 0.5 + rainbow(hue) * 0.6, grain.pearl * crisp * 0.5)
}

// No stone is quite even. It's cloudy, and flecked with specks of other things.
fn Spot.mottling(self) -> F32 {
  flecks = smoothstep(0.86, 0.95, noise(@at.rotate(vec2(5.2, 3.1)))) * smoothstep(0.15, 0.05, @blur)
  (clouds(@at * 1.2) - 0.5) * 0.16 - flecks * 0.14
}

fn rainbow(turn: F32) -> Rgb {
  rgb(turn, turn + 0.33, turn + 0.67).map(phase => (0.5 + 0.5 * cos(phase * 6.283)).powi(2))
}

// ## Where there was a cavity, or the tissue rotted

// The mineral is drawn by lot for each band, so the colors of the agate follow its walls.
fn Spot.hollow(self, remains: Remains, tissue: Tissue) -> Face {
  hollow = remains.hollow_at(@at, tissue.copied)
  depth = max(hollow.depth - 0.9, -@anatomy.cavity) + noise(@at * 0.55) * 0.3
  shades = pick_mineral(remains.minerals_at(@at), vec2(depth * 1.1, noise(@at * 0.05) * 0.6))
  agate = Face { color: shades.at(@bands(depth) + @mottling() * 0.6), gloss: 1 }
  crystal = @crystal(remains, tissue, shades)
  unfilled = Face { color: @emptiness(depth).mix(crystal.rgb(), crystal.a) }
  unfilled + (agate - unfilled) * coverage(0.8 - hollow.filled, @blur * 0.4)
}

const crystals_per_cell: F32 = 1.1

// The growing edge of the agate is ragged with crystals, which thin out into the dark.
fn Spot.crystal(self, remains: Remains, tissue: Tissue, shades: Shades) -> Rgba {
  crystal = tile(@at * crystals_per_cell)
  grown = remains.hollow_at(crystal.center / crystals_per_cell, tissue.copied).filled
  outward = (@at * crystals_per_cell - crystal.center).normalize_or_zero()
  facet = 0.3 + outward.dot(shading.direction(crystal.luck * 40)) * 0.2
  flash = saturate(cos(crystal.luck * 300 + @glint * 3)).powi(40)
  color = (shades.at(facet + grown * 0.45) + white * flash) * saturate(crystal.to_wall * 9 + 0.3)
  color.with_alpha(smoothstep(0.0, 0.05, grown - 0.1 - crystal.luck * 0.35))
}

fn Spot.bands(self, depth: F32) -> F32 {
  broad = wobble(depth * 1.5, 8) * 0.6 + smoothstep(0.55, 0.7, wobble(depth * 3.1, 9)) * 0.25
  pale_lines = smoothstep(0.8, 0.9, wobble(depth * 9, 11)) * 0.2
  fine = stripes(depth + wobble(depth * 2, 10) * 0.4, 0.24, @blur) * 0.06
  0.2 + broad + pale_lines + fine
}

// A cavity is shadowed along its walls, and rot leaves black crumbs.
fn Spot.emptiness(self, depth: F32) -> Rgb {
  crumbs = smoothstep(0.35, 0.8, clouds(@at * 0.9))
  rot = srgb(0x0f0b08).mix(srgb(0x3a2a18), crumbs)
  cavity = srgb(0x281b19) * (0.3 + clouds(@at * 0.5) * 1.4)
  cavity.mix(rot, smoothstep(-0.5, 0.5, @anatomy.cavity)) * (0.3 + smoothstep(0.0, 4.0, depth))
}

// The chalky crust on the outside, which thickens until it seals the surface.
pub fn Spot.with_crust(self, color: Rgb, remains: Remains) -> Rgb {
  crust = remains.crust_at(@at)
  thickness =
    (crust.powi(3) * 0.5 + smoothstep(0.9, 1.0, crust) * 0.7) * (0.8 + noise(@at * 1.3) * 0.4)
  chalk = srgb(0xe6dac2).mix(color, 0.2) * (0.45 + noise(@at * 3) * 0.35 - @anatomy.outline * 0.2)
  color.mix(chalk, coverage(-@anatomy.outline - thickness, @blur) * saturate(thickness * 6))
}
