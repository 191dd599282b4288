// Distances and noise, which both the simulation and the shaders build shapes from.
// A distance is negative inside its shape.
import shading { Vec2, floor, fract, mix, noise, random, saturate, smoothstep, vec2 }

pub fn distance_to_line(at: Vec2, from: Vec2, to: Vec2) -> F32 {
  along = saturate((at - from).dot(to - from) / (to - from).length_squared())
  (at - from.mix(to, along)).length()
}

// Joins two shapes, and fills in the crease between them over about `reach`.
pub fn melt(a: F32, b: F32, reach: F32) -> F32 {
  weight = saturate(0.5 + 0.5 * (b - a) / reach)
  mix(b, a, weight) - reach * weight * (1 - weight)
}

// How much of a pixel that's `blur` wide is inside a shape.
pub fn coverage(distance: F32, blur: F32) -> F32 { smoothstep(blur, -blur, distance) }

// Noise at three scales, from 0.0 to 1.0. Rotating by a long vector also scales, and the rotation
// hides the noise's grid.
pub fn clouds(at: Vec2) -> F32 {
  noise(at) * 0.57
    + noise(at.rotate(vec2(1.8, 1.3))) * 0.28
    + noise(at.rotate(vec2(2.1, -4.4))) * 0.15
}

// Noise along a line. Each `track` is a different one.
pub fn wobble(along: F32, track: F32) -> F32 { noise(vec2(along, track * 7.0)) }

// A smooth offset, of up to half a unit each way.
pub fn drift(at: Vec2) -> Vec2 { vec2(noise(at) - 0.5, noise(at + vec2(37.2, 11.7)) - 0.5) }

// A random number from 0.0 to 1.0 for each unit square.
pub fn speckle(at: Vec2) -> F32 {
  random(
    floor(at.x).to_int_clamped(-99_999, 99_999) * 7919 + floor(at.y).to_int_clamped(-99_999, 99_999)
  )
}

// The nearest of a scatter of points, about one to each unit square. `to_wall` is the distance to
// where another point is as near, and `luck` is a random number that belongs to the point.
pub data Tile { center: Vec2, to_wall: F32, luck: F32 }

pub fn tile(at: Vec2) -> Tile {
  var center = at, luck: F32 = 0, nearest: F32 = 9, second: F32 = 9, third: F32 = 9
  for k in 0..9 {
    square = at.map(floor) + vec2(F32(k % 3) - 1, F32(k / 3) - 1)
    draw = speckle(square)
    point = square + vec2(0.1 + draw * 0.8, 0.1 + fract(draw * 97) * 0.8)
    distance = (point - at).length()
    third = min(third, max(second, distance))
    second = min(second, max(nearest, distance))
    if distance < nearest {
      (nearest, center, luck) = (distance, point, fract(draw * 751))
    }
  }

  // Melting the two nearest walls together rounds the tile's corners.
  Tile { center, to_wall: melt(second - nearest, third - nearest, 0.25) * 0.6, luck }
}
