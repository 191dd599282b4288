// The picture of the fossil on the bench.
import gpu
import graphics as g
import shading {
  Camera2d, Rgb, Rgba, Vec2, abs, cos, direction, mix, noise, rgba, saturate, sin, smoothstep, srgb,
  vec2,
}
import ./bench { Bench }
import ./field { Field }
import ./phase { Phase }
import ./remains { Remains }
import ./saw { Saw }
import ./slab
import ./specimen { Specimen }
import ./stone { Spot }

// The bench at one moment, as the shaders need it. `arrived` goes from 0.0 to 1.0 as the fossil is
// lifted out, `parted` as its near half falls away, and `rubbing` as the pad comes down.
data Scene {
  specimen: Specimen = :bone,
  arrived: F32 = 0.0,
  parted: F32 = 0.0,
  saw: Saw = Saw { center: Vec2.zero(), radius: 1, spin: 0, spray: 0, opacity: 0 },
  pad: Vec2 = Vec2.zero(),
  rubbing: F32 = 0.0,
  lamp: Vec2 = specimen.middle,
  time: Phase = 0.0,
}

pub type Workshop { shine: Field, drops: gpu.Buffer<i32>, scene: Scene = Scene {} }

pub fn Workshop.new() -> Workshop {
  Workshop { shine: Field(), drops: gpu.Buffer.of(List.filled_by(saw.drop_count, k => i32(k))) }
}

// The part of the world in which a specimen fills a canvas of this shape.
pub fn camera(shown: Specimen, aspect: F32) -> Camera2d {
  size = vec2(aspect, 1.0) * max(shown.reach_y * 2 + 12, (shown.reach_x * 2 + 12) / aspect)
  Camera2d { top_left: specimen.middle - size / 2, size }
}

pub fn Workshop.update(edit self, shown: Specimen, at_work: Bench, pointer: Vec2?, seconds: F32) {
  @shine.write(at => rgba(at_work.shine[at], 0, 0, 0))
  @move_on(shown, at_work, pointer, seconds)
}

// The same, for a slice whose shine hasn't changed.
pub fn Workshop.move_on(edit self, shown: Specimen, at_work: Bench, pointer: Vec2?, seconds: F32) {
  @scene = @scene.next(shown, at_work, pointer, seconds)
}

// The lamp's reflection follows the pointer, and wanders if there isn't one.
fn Scene.next(self, shown: Specimen, at_work: Bench, pointer: Vec2?, seconds: F32) -> Scene {
  ease = saturate(seconds * 8)
  time = phase.advance(@time, seconds)
  (arrived, parted) = (at_work.progress_of(:lifting), at_work.progress_of(:parting))
  effort: F32 = if at_work.hand is none { 0 } else { 1 }
  spray = mix(@saw.spray, if at_work.job == :sawing { effort } else { 0 }, ease)
  opacity = smoothstep(0.6, 1.0, arrived) * smoothstep(0.5, 0.1, parted)
  wandering = specimen.middle + vec2(sin(time * 0.31) * shown.reach_x, cos(time * 0.23) * 14) * 0.7
  Scene {
    specimen: shown,
    arrived,
    parted,
    saw: Saw(
      shown,
      at_work.progress_of(:sawing) + parted,
      phase.advance(@saw.spin, seconds * (0.7 + spray * 6)),
      spray,
      opacity,
    ),
    pad: at_work.hand else @pad,
    rubbing: mix(@rubbing, if at_work.job == :polishing { effort } else { 0 }, ease),
    lamp: @lamp.mix(pointer else wandering, ease * 0.5),
    time,
  }
}

pub fn Workshop.draw(self, edit pass: g.RenderPass, remains: Remains, blur: F32) {
  (scene, shine) = (@scene, @shine)
  pass.fill_with_alpha(:alpha, pixel => {
    color = scene.color(pixel.position_2d(), remains, shine, blur)
    color.with_alpha(smoothstep(0.0, 0.7, scene.arrived))
  })

  pass.draw_quads(
    @drops,
    :add,
    number => scene.saw.drop(number, scene.time).quad(),
    (pixel, number) => scene.saw.drop_color(scene.saw.drop(number, scene.time), pixel.uv),
  )
}

// From far to near, there are the table, the slice, the blade and the half that's cut off.
fn Scene.color(self, at: Vec2, remains: Remains, shine: Field, blur: F32) -> Rgb {
  var color = slab.backdrop(@specimen, at, blur)
  if @parted > 0 {
    spot = Spot(@specimen, at, blur, (@lamp.x + @lamp.y) * 0.05)
    color = over(color, slab.cut_face(spot, remains, shine.smooth(at).r, @lamp))
    color = over(color, @slurry(at))
  }

  if @parted == 1 { return color }
  over(over(color, @saw.blade(at, blur)), slab.outside(@specimen, @on_offcut(at), blur))
}

fn over(behind: Rgb, front: Rgba) -> Rgb { behind.mix(front.rgb(), front.a) }

// The half that's cut off shakes under the saw, and then tips over and falls.
fn Scene.on_offcut(self, at: Vec2) -> Vec2 {
  moved = vec2(@parted * 14, @parted.powi(2) * 170) + direction(@time * 70) * (@saw.spray * 0.08)
  (at - specimen.middle - moved).rotate(direction(@parted.powi(2) * -0.7)) + specimen.middle
}

// The pad itself would hide the work, so all that shows is the swirl of wet grit around it.
fn Scene.slurry(self, at: Vec2) -> Rgba {
  from_pad = at - @pad
  ring = smoothstep(3.5, 0.0, abs(from_pad.length() - bench.pad_radius * 0.75))
  swirl = noise(
    from_pad.normalize_or_zero().rotate(direction(@time * -9)) * 1.5
      + vec2(from_pad.length() * 1.6, 0.0)
  )
  srgb(0xf4f0e6).with_alpha(ring * smoothstep(0.4, 0.9, swirl) * @rubbing * 0.55)
}
