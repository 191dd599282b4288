// Draws the exhibit on a canvas. Everything here is on the GPU, and is made again if that's lost.
import browser
import graphics as g
import shading { Camera2d, Vec2, black, smoothstep }
import ./cutaway { Cutaway }
import ./exhibit { Exhibit }
import ./remains { Remains }
import ./workshop { Workshop }

pub const most_pixels = 2_500_000

// `remains_at` says which visit and which moment `remains` shows.
pub type Picture {
  cutaway: Cutaway,
  workshop: Workshop,
  remains: Remains,
  remains_at: (Int, Int?)? = none,
}

pub fn Picture.new() -> Picture {
  Picture { cutaway: Cutaway(), workshop: Workshop(), remains: Remains() }
}

// How far the fossil has been lifted out of the ground, from 0.0 to 1.0.
fn lifted(exhibit: Exhibit) -> F32 { exhibit.bench.map(it => it.progress_of(:lifting)) else 0 }

// The part of the world that a canvas shows. It closes in on the fossil as that's lifted out.
pub fn camera(canvas: HTMLCanvasElement, exhibit: Exhibit) -> Camera2d {
  aspect = F32(max(canvas.width, 1)) / F32(max(canvas.height, 1))
  (far, near) = (cutaway.camera(aspect), workshop.camera(exhibit.specimen, aspect))
  closeness = smoothstep(0.0, 1.0, lifted(exhibit))
  Camera2d {
    top_left: far.top_left.mix(near.top_left, closeness),
    size: far.size.mix(near.size, closeness),
  }
}

// Catches up with the exhibit, `seconds` after the last time.
pub fn Picture.update(edit self, exhibit: Exhibit, pointer: Vec2?, seconds: F32) {
  @update_remains(exhibit)
  if lifted(exhibit) < 1 { @cutaway.update(exhibit, seconds) }
  if exhibit.bench is some(bench) { @workshop.update(exhibit.specimen, bench, pointer, seconds) }
}

// Cells change slowly, so while time passes they're brought up to date on every third tick. Once it
// has stopped, the picture has to show the very cells that the panel counts.
fn moment(exhibit: Exhibit) -> (Int, Int?) {
  ticks = exhibit.ages?.ticks
  is_moving = exhibit.bench is none and exhibit.pace != :paused
  (exhibit.visit, if is_moving { ticks.map(it => it - it % 3) } else { ticks })
}

fn Picture.update_remains(edit self, exhibit: Exhibit) {
  now = moment(exhibit)
  if @remains_at == now { return }
  @remains_at = now
  if exhibit.ages is some(past) { @remains.show(past) } else { @remains.show_fresh() }
}

// Draws one frame. `draw` is given the size of a pixel, in cells, to blur its edges by.
fn render(canvas: HTMLCanvasElement, view: Camera2d, draw: fn(edit g.RenderPass, F32)) {
  frame = g.Frame.new(canvas)
  blur = view.size.y / F32(frame.height)
  frame.render_to_screen(black, (edit pass) => {
    pass.camera = view
    draw(edit pass, blur)
  })
}

pub fn Picture.draw(self, canvas: HTMLCanvasElement, exhibit: Exhibit, view: Camera2d) {
  render(canvas, view, (edit pass, blur) => {
    if lifted(exhibit) < 1 { @cutaway.draw(edit pass, @remains, blur) }
    if exhibit.bench is not none { @workshop.draw(edit pass, @remains, blur) }
  })
}

// The picture of a finished fossil. Only its light changes, so its cells are sent just once.
pub type SlicePicture { workshop: Workshop, remains: Remains }

pub fn SlicePicture.new(fossil: Exhibit) -> SlicePicture {
  (some(past), some(bench)) = (fossil.ages, fossil.bench) else panic("it has been dug up")
  var drawn = SlicePicture { workshop: Workshop(), remains: Remains() }
  drawn.remains.show(past)
  drawn.workshop.update(fossil.specimen, bench, none, 0)
  drawn
}

pub fn SlicePicture.move_lamp(edit self, fossil: Exhibit, pointer: Vec2?, seconds: F32) {
  if fossil.bench is some(bench) { @workshop.move_on(fossil.specimen, bench, pointer, seconds) }
}

pub fn SlicePicture.draw(self, canvas: HTMLCanvasElement, view: Camera2d) {
  render(canvas, view, (edit pass, blur) => @workshop.draw(edit pass, @remains, blur))
}
