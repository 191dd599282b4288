// The picture of the ground, cut open to show what's happening in it.
import graphics as g
import shading { Camera2d, Rgb, Vec2, exp, mix, saturate, vec2 }
import ./earth { Earth, Silt }
import ./exhibit { Exhibit }
import ./landscape { Landscape }
import ./shapes { coverage }

pub type Cutaway {
  earth: Earth,
  shown_loads: Int? = none,
  silt: Silt = Silt { color: earth.silt_color(:sand) },
  landscape: Landscape = landscape.lakeside,
  time: F32 = 0.0,
}

pub fn Cutaway.new() -> Cutaway { Cutaway { earth: Earth() } }

// The part of the world that a canvas of this shape shows, which always includes the specimen.
pub fn camera(aspect: F32) -> Camera2d {
  size = vec2(aspect, 1.0) * max(116, 140 / aspect)
  Camera2d { top_left: vec2(72 - size.x / 2, 35 - size.y / 2), size }
}

// Catches up with the exhibit, `seconds` after the last time.
pub fn Cutaway.update(edit self, exhibit: Exhibit, seconds: F32) {
  @time += seconds
  burial = exhibit.burial
  if @shown_loads != burial.bed.loads { @earth.show(burial.bed) }
  @shown_loads = burial.bed.loads

  ease = saturate(seconds * 6)
  @silt = Silt {
    color: @silt.color.mix(earth.silt_color(burial.flooding() else exhibit.sediment), ease),
    stream_x: burial.poured_at else @silt.stream_x,
    stream: mix(@silt.stream, if burial.poured_at is none { 0 } else { 1 }, ease),
    murk: mix(@silt.murk, if burial.flooding() is none { 0 } else { 0.8 }, ease * 0.5),
  }
}

pub fn Cutaway.draw(self, edit pass: g.RenderPass, view: Camera2d, blur: F32) {
  pass.camera = view
  pass.fill(pixel => {
    at = pixel.position_2d()
    if at.y < 0 { @landscape.color(at, @time, blur) } else { @underground(at, blur) }
  })
}

fn Cutaway.underground(self, at: Vec2, blur: F32) -> Rgb {
  depth = @earth.depth(at)
  ground = @earth.color(at) * (1 + exp(-max(depth, 0) * 1.5) * 0.5)
  if depth > blur { return ground }

  silt = @silt.color_at(at, -depth, @time)
  earth.lake(at, -depth, @time).mix(silt.rgb(), silt.a).mix(ground, coverage(-depth, blur))
}
