// The look of the water in the ground: a stain of what's dissolved in it, and motes that ride
// along.
import gpu
import graphics as g
import shading { Quad, Rgb, Rgba, Vec2, exp, random, rgba, saturate, smoothstep, vec2, white }
import ./ages { Ages }
import ./colors { Shades }
import ./field { Field }
import ./mineral { Mineral }
import ./shapes { coverage, distance_to_line }

const mote_count = 2600

// A mote lasts for this many ticks, and then starts again somewhere else.
const mote_ticks: F32 = 110

// `age` goes from 0.0 to 1.0.
data Mote { at: Vec2, age: F32 }

// The alpha of `stain` is the water's strength, where 1.0 is the strongest that can be chosen.
// `flow` is its velocity, in cells per tick.
pub type Groundwater { stain: Field, flow: Field, motes: gpu.Buffer<Mote>, births: Int = 0 }

pub fn Groundwater.new() -> Groundwater {
  motes = gpu.Buffer.filled_by(mote_count, k => Mote { at: anywhere(k), age: random(-k) })
  Groundwater { stain: Field(), flow: Field(), motes }
}

// A wide window shows more than the grid, so motes start well beyond its sides.
fn anywhere(seed: Int) -> Vec2 {
  vec2(random(seed *% 2) * 250 - 65, random(seed *% 2 +% 1) * 96)
}

pub fn Groundwater.show_minerals(self, past: Ages) {
  tints =
    Mineral.all.map(mineral => Shades.of(mineral).mid.opaque() / F32(ages.dose * ages.strongest))
  @stain.write(at => {
    var sum = shading.transparent
    for k, stock in past.ground.stocks { sum += tints[k] * F32(stock.dissolved[at]) }
    sum
  })
}

pub fn Groundwater.show_flow(self, past: Ages) {
  @flow.write(at => {
    velocity = past.aquifer.velocity(at)
    rgba(velocity.x, velocity.y, 0, 0)
  })
}

// Moves the motes on by a number of ticks, which needn't be whole.
pub fn Groundwater.carry(edit self, ticks: F32) {
  @births += mote_count
  (flow, births) = (@flow, @births)
  @motes.each((k, edit mote) => {
    halfway = mote.at + flow.near(mote.at).rg() * (ticks / 2)
    mote.at += flow.near(halfway).rg() * ticks
    mote.age += ticks / mote_ticks
    if mote.age > 1 {
      mote = Mote { at: anywhere(births +% k), age: shading.fract(mote.age) }
    }
  })
}

// The color of the minerals in the water at a place, and how plain they are, from 0.0 to 1.0.
pub fn Groundwater.tint(self, at: Vec2) -> Rgba {
  // The outer columns are where water is let in and out, so they aren't typical.
  stain = @stain.near(vec2(at.x.clamp(1.5, 142.5), at.y))
  (stain.rgb() / (stain.a + 1e-4)).with_alpha(1 - exp(stain.a * -5))
}

// Wet ground is darker, and takes the color of its water.
pub fn Groundwater.soak(self, dry: Rgb, at: Vec2) -> Rgb {
  tint = @tint(at)
  (dry * 0.55).mix(tint.rgb() * (dry.g * 1.1 + 0.01), tint.a * 0.92)
}

// Each mote is a streak, which is longer where the water is faster.
pub fn Groundwater.draw_motes(self, edit pass: g.RenderPass, brightness: F32, blur: F32) {
  pass.draw_quads(
    @motes,
    :add,
    mote => Quad.stroke(@tail(mote), mote.at, 0.2 + blur),
    (pixel, mote) => {
      (at, tint) = (pixel.position_2d(), @tint(mote.at))
      streak = coverage(distance_to_line(at, @tail(mote), mote.at) - 0.11, blur) * pixel.uv.x
      fade = saturate(mote.age * (1 - mote.age) * 8) * smoothstep(0.5, 3.0, at.y)
      (white * 0.22 + tint.rgb() * (tint.a * 1.3)).with_alpha(streak * fade * brightness)
    },
  )
}

fn Groundwater.tail(self, mote: Mote) -> Vec2 {
  mote.at - @flow.near(mote.at).rg() * 7 - vec2(0.05, 0.0)
}

// A spring that the visitor has opened. `force` goes from 0.0 to 1.0.
pub data Spring { at: Vec2 = Vec2.zero(), color: Rgb = white, force: F32 = 0.0 }

// The light of the rings that well out from it.
pub fn Spring.glow(self, at: Vec2, time: F32) -> Rgb {
  distance = (at - @at).length()
  rings =
    smoothstep(0.5, 1.0, shading.sin(distance * 2.2 - time * 7)) * smoothstep(10.0, 1.0, distance)
  @color * ((rings * 0.4 + exp(-distance * 0.55) * 1.4) * @force)
}
