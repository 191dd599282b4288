// The look of the saw: a steel disk that passes behind the near half of the fossil, and its spray.
import math { tau }
import shading {
  Quad, Rgba, Vec2, abs, cos, direction, fract, mix, random, saturate, smoothstep, srgb, vec2,
}
import ./phase { Phase }
import ./shapes { coverage, distance_to_line, wobble }
import ./specimen { Specimen }

pub const drop_count = 700

// `spray` goes from 0.0 to 1.0 as the blade bites.
pub data Saw { center: Vec2, radius: F32, spin: Phase, spray: F32, opacity: F32 }

// `cut` is how far through the fossil it is, from 0.0 to 1.0.
pub fn Saw.new(cutting: Specimen, cut: F32, spin: Phase, spray: F32, opacity: F32) -> Saw {
  radius = cutting.reach_y + 9
  x = mix(-cutting.reach_x - radius * 0.8, cutting.reach_x - radius * 0.85, cut)
  Saw { center: specimen.middle + vec2(x, 0.0), radius, spin, spray, opacity }
}

pub fn Saw.blade(self, at: Vec2, blur: F32) -> Rgba {
  offset = at - @center
  (from_hub, angle) = (offset.length(), offset.y.atan2(offset.x))
  turned = (angle - @spin) / F32(tau)

  // Brushed steel reflects the lamp in two wedges, which stay put as it spins.
  wedges = abs(cos(angle + 0.9)).powi(8) * 0.55 + abs(cos(angle - 0.5)).powi(30) * 0.2
  var color = srgb(0xc8d2dc) * ((0.16 + wedges) * (0.8 + wobble(from_hub * 3, 1) * 0.35))
  diamonds =
    srgb(0xc9a25a) * (0.35 + wedges + shading.noise(offset.rotate(direction(-@spin)) * 3) * 0.3)
  color = color.mix(diamonds, coverage(@radius - 2.2 - from_hub, blur))
  color = color.mix(srgb(0x30343a) * (0.6 + wedges * 2), coverage(from_hub - 7, blur))
  color = color.mix(srgb(0x9aa2aa), coverage(from_hub - 2.2, blur))

  slots = vec2((fract(turned * 28) - 0.5) * from_hub * F32(tau) / 28, from_hub)
  slot = distance_to_line(slots, vec2(0.0, @radius - 4.5), vec2(0.0, @radius)) - 0.35
  vents = (vec2(
    (fract(turned * 5) - 0.5) * from_hub * F32(tau) / 5,
    from_hub - @radius * 0.5,
  )).length() - 2.4
  color.with_alpha(coverage(max(from_hub - @radius, -min(slot, vents)), blur) * @opacity)
}

// A drop of slurry. `age` goes from 0.0 to 1.0.
pub data Drop { at: Vec2, velocity: Vec2, age: F32 }

// Each drop leaves the blade's leading edge along its tangent, over and over.
pub fn Saw.drop(self, number: Int, time: F32) -> Drop {
  age = fract(time * (1.4 + random(number)) + random(number +% 1000))
  angle = 0.25 + random(number +% 2000) * 0.9
  thrown =
    direction(angle + 1.1 + random(number +% 3000) * 0.5) * (25 + random(number +% 4000) * 50)
  fall = vec2(0.0, 18.0) * age
  Drop {
    at: @center + direction(angle) * @radius + (thrown + fall) * age,
    velocity: thrown + fall * 2,
    age,
  }
}

pub fn Drop.quad(self) -> Quad { Quad.stroke(@at - @velocity * 0.025, @at, 0.22) }

pub fn Saw.drop_color(self, drop: Drop, uv: Vec2) -> Rgba {
  shape = smoothstep(0.5, 0.1, abs(uv.y - 0.5)) * uv.x
  srgb(0xffe2b0).with_alpha(shape * saturate(1 - drop.age) * @spray)
}
