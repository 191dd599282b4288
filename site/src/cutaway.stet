// The picture of the ground, cut open to show what's happening in it.
import gpu
import graphics as g
import shading {
  Camera2d, Quad, Rgb, Rgba, Vec2, black, exp, mix, saturate, smoothstep, srgb, vec2,
}
import ./ages { Ages }
import ./colors { Shades }
import ./earth { Earth, Silt }
import ./exhibit { Exhibit }
import ./groundwater { Groundwater, Spring }
import ./landscape { Landscape }
import ./phase { Phase }
import ./remains { Remains }
import ./shapes { coverage }
import ./specimen { Specimen }
import ./stone { Spot }

// The flow changes slowly, so it's only sent to the GPU once in this many ticks.
const flow_ticks = 30

// The layers, and the water, can only have changed if one of these counts has.
data BedVersion { visit: Int, loads: Int }
data WaterVersion { visit: Int, ticks: Int, rinses: Int }

// `wetness` goes from 0.0 to 1.0 as the ages begin. The `shown_` fields say what the GPU was last
// given.
pub type Cutaway {
  earth: Earth,
  groundwater: Groundwater,
  wetness: F32 = 0.0,
  spring: Spring = Spring {},
  specimen: Specimen = :bone,
  silt: Silt = Silt { color: earth.silt_color(:sand) },
  landscape: Landscape = landscape.lakeside,
  time: Phase = 0.0,
  shown_bed: BedVersion? = none,
  shown_water: WaterVersion? = none,
}

pub fn Cutaway.new() -> Cutaway { Cutaway { earth: Earth(), groundwater: Groundwater() } }

// The part of the world that a canvas of this shape shows, which always includes the specimen.
pub fn camera(aspect: F32) -> Camera2d {
  size = vec2(aspect, 1.0) * max(116, 140 / aspect)
  Camera2d { top_left: vec2(72 - size.x / 2, 35 - size.y / 2), size }
}

// Catches up with the exhibit, `seconds` after the last time.
pub fn Cutaway.update(edit self, exhibit: Exhibit, seconds: F32) {
  @time = phase.advance(@time, seconds)
  @specimen = exhibit.specimen
  country = if exhibit.ages is none {
    landscape.lakeside
  } else {
    Landscape.of(exhibit.water.mineral)
  }

  @landscape += (country - @landscape) * saturate(seconds * 1.2)
  @follow_burial(exhibit, seconds)
  if exhibit.ages is some(past) { @follow_ages(exhibit, past, seconds) } else { @wetness = 0 }
}

fn Cutaway.follow_ages(edit self, exhibit: Exhibit, past: Ages, seconds: F32) {
  now = WaterVersion { visit: exhibit.visit, ticks: past.ticks, rinses: past.rinses }
  if @shown_water != now {
    @groundwater.show_minerals(past)
    if @wetness == 0 or (@shown_water?.ticks else 0) / flow_ticks != past.ticks / flow_ticks {
      @groundwater.show_flow(past)
    }
  }

  @shown_water = now
  @wetness = saturate(@wetness + seconds)
  @spring = Spring {
    at: exhibit.spring else @spring.at,
    color: Shades.of(exhibit.water.mineral).at(0.7),
    force: mix(@spring.force, if exhibit.spring is none { 0 } else { 1 }, saturate(seconds * 6)),
  }

  @groundwater.carry(seconds * F32(exhibit.pace.ticks_per_second))
}

fn Cutaway.follow_burial(edit self, exhibit: Exhibit, seconds: F32) {
  burial = exhibit.burial
  now = BedVersion { visit: exhibit.visit, loads: burial.bed.loads }
  if @shown_bed != now { @earth.show(burial.bed) }
  @shown_bed = now

  ease = saturate(seconds * 6)
  @silt = Silt {
    color: @silt.color.mix(earth.silt_color(burial.flooding() else exhibit.sediment), ease),
    stream_x: burial.poured_at else @silt.stream_x,
    stream: mix(@silt.stream, if burial.poured_at is none { 0 } else { 1 }, ease),
    murk: mix(@silt.murk, if burial.flooding() is none { 0 } else { 0.8 }, ease * 0.5),
  }
}

pub fn Cutaway.draw(self, edit pass: g.RenderPass, remains: Remains, blur: F32) {
  pass.fill(pixel => {
    at = pixel.position_2d()
    if at.y < 0 { @landscape.color(at, @time, blur) } else { @underground(at, blur) }
  })

  if @wetness > 0 { @groundwater.draw_motes(edit pass, @wetness, blur) }
  pass.draw_quads(
    gpu.Buffer.of([@specimen]),
    :premultiplied,
    buried => Quad.rectangle(specimen.middle, vec2(buried.reach_x + 4, buried.reach_y + 4) * 2, 0),
    (pixel, buried) => @specimen_at(Spot(buried, pixel.position_2d(), blur, @time * 0.3), remains),
  )
}

// The specimen, and the shadow that sets it off from what's around it. In the ground it's duller
// than it will be once it's polished.
fn Cutaway.specimen_at(self, spot: Spot, remains: Remains) -> Rgba {
  shadow = black.with_alpha(smoothstep(4.0, -1.0, spot.anatomy.outline).powi(2) * 0.7)
  if spot.anatomy.outline > spot.blur { return shadow }

  face = spot.face(remains)
  dull = face.color.mix(face.color * 0.7 + srgb(0x38342e), face.gloss)
  shadow.mix(spot.with_crust(dull, remains).opaque(), coverage(spot.anatomy.outline, spot.blur))
}

fn Cutaway.underground(self, at: Vec2, blur: F32) -> Rgb {
  depth = @earth.depth(at)
  dry = @earth.color(at) * (1 + exp(-max(depth, 0) * 1.5) * 0.5)
  wet = @groundwater.soak(dry, at) + @spring.glow(at, @time)
  ground = dry.mix(wet, @wetness * smoothstep(0.0, 6.0, depth))
  if depth > blur { return ground }

  silt = @silt.color_at(at, -depth, @time)
  earth.lake(at, -depth, @time).mix(silt.rgb(), silt.a).mix(ground, coverage(-depth, blur))
}
