// The things that can be buried, and what each is like inside. The cells and the picture are both
// made from this, so they agree. Places are in cells, from the middle of the specimen.
import math { tau }
import shading { Vec2, abs, cos, direction, floor, fract, log2, mix, smoothstep, vec2 }
import ./shapes { clouds, distance_to_line, melt, wobble }

// `reach` is half of its width and height, and `rests_at` is how far below its middle the lake bed
// is.
pub table Specimen | title: Str | reach_x: F32 | reach_y: F32 | rests_at: F32 {
  bone             | "Bone"     | 64.0         | 32.0         | 19.0
  shell            | "Shell"    | 39.0         | 35.0         | 27.0
  log              | "Log"      | 38.0         | 35.0         | 29.0
}

pub fn Specimen.next(self) -> Specimen { Specimen.all[(Int(self) + 1) % Specimen.all.size] }

// Where a specimen's middle is in the grid.
pub const middle = vec2(72.0, 52.0)

// `outline` and `cavity` are the distances to the specimen's edge and to its empty spaces.
// `openness` is how easily water gets through the tissue, from 0.0 to 1.0.
pub data Anatomy { outline: F32, cavity: F32, openness: F32 }

pub fn Specimen.anatomy(self, at: Vec2) -> Anatomy {
  match self {
    :bone => bone(along_bone(at))
    :shell => shell(at)
    :log => log(at)
  }
}

// ## A thigh bone, cut along its length

// The bone lies at a slant. This turns a place so that x runs along the shaft.
pub fn along_bone(at: Vec2) -> Vec2 { at.rotate(direction(-0.03)) }

fn bone(at: Vec2) -> Anatomy {
  bowed = vec2(at.x, at.y + cos(at.x * 0.04) * 2.0)
  shaft = distance_to_line(bowed, vec2(-38.0, 0.0), vec2(38.0, 0.0)) - 13.0
  hip = melt(
    (at - vec2(-50.0, -15.0)).length() - 11.5,
    (at - vec2(-41.0, 7.0)).length() - 12.5,
    3.0,
  )
  knee = melt((at - vec2(45.0, -8.0)).length() - 13.0, (at - vec2(49.0, 9.0)).length() - 12.0, 3.0)
  lumps = clouds(at * 0.11) - 0.5
  outline = melt(shaft, min(hip, knee), 13.0) + lumps * 1.6
  marrow = distance_to_line(bowed, vec2(-24.0, 0.0), vec2(25.0, 0.0))
    - 7.0
    + (at.x * 0.06).powi(2)
    + lumps * 4.0
  Anatomy { outline, cavity: marrow, openness: mix(0.7, 1.0, sponginess(at, outline)) }
}

// The ends of a bone are spongy, under a thin skin of the dense bone that makes up its shaft.
pub fn sponginess(at: Vec2, outline: F32) -> F32 {
  smoothstep(18.0, 30.0, abs(at.x)) * smoothstep(-1.5, -3.5, outline)
}

// ## An ammonite, cut through its coil

const mouth_radius: F32 = 43.0
const chambers_per_turn: F32 = 13.0
const mouth_angle: F32 = 0.5

// A place in the coil, which doubles in size at each turn. `turns` counts along it, and is 0.0 at
// the mouth and negative inside. `across` goes from 0.0 at a whorl's inner wall to 1.0 at its
// outer.
pub data Coil { at: Vec2, radius: F32, turns: F32, across: F32 }

pub fn coil(place: Vec2) -> Coil {
  at = (place + vec2(5.0, -3.0)).rotate(direction(-mouth_angle))
  radius = max(at.length(), 0.01)
  angle = fract(at.y.atan2(at.x) / F32(tau))
  whorls = log2(radius / mouth_radius) - angle
  Coil { at, radius, turns: floor(whorls) + 1 + angle, across: fract(whorls) }
}

fn shell(place: Vec2) -> Anatomy {
  Coil { at, radius, turns, across } = coil(place)
  ribs = cos(turns * F32(tau) * 39.0) * radius * 0.007
  beyond_rim = radius - mouth_radius * F32(2).pow(fract(turns) - 1) + ribs
  to_mouth = distance_to_line(at, vec2(mouth_radius / 2, 0.0), vec2(mouth_radius, 0.0))
  outline = if turns < 0 { max(beyond_rim, -to_mouth) } else { min(beyond_rim, to_mouth) }

  // The walls between the chambers bow away from the mouth.
  chamber = turns * chambers_per_turn + across * (1 - across) * 2.2 - across * 0.35 - 0.42
  to_septum = (0.5 - abs(fract(chamber) - 0.5)) * radius * F32(tau) / chambers_per_turn * 0.8
  whorl_radius = mouth_radius * F32(2).pow(turns)
  to_wall = min(whorl_radius - radius, radius - whorl_radius / 2) - radius * 0.03
  walls = 0.25 + radius * 0.018 - melt(to_septum, to_wall, radius * 0.06 + 0.01)
  Anatomy { outline, cavity: max(walls, outline + 3.0), openness: 0.3 }
}

// ## A log, cut across its trunk

pub const pith = vec2(-4.0, 3.0)

fn log(at: Vec2) -> Anatomy {
  heading = at.normalize_or_zero()
  furrows = abs(shading.noise(heading * 7.0 + vec2(20.0, 20.0)) - 0.5)
  girth = 28.5 + shading.noise(heading * 1.3 + vec2(5.0, 9.0)) * 4.0 + furrows * 2.6
  outline = (at * vec2(0.92, 1.0)).length() - girth

  // The trunk split along its rays as it dried, and those cracks meet in a hollow heart.
  from_pith = at - pith + shapes.drift(at * 0.14) * 3.5
  var cavity = from_pith.length() - 4.5
  for k in 0..4 {
    length = 15.0 + wobble(F32(k), 1.0) * 14.0
    tip = direction(F32(k) * 1.5 + wobble(F32(k), 2.0) * 0.9) * length
    half_width = 2.0 - 2.1 * from_pith.length() / length
    cavity = melt(cavity, distance_to_line(from_pith, Vec2.zero(), tip) - half_width, 2.0)
  }

  Anatomy { outline, cavity, openness: 0.33 + clouds(at * 0.12) * 0.6 }
}
