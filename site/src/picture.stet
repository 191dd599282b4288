// Draws the exhibit on a canvas. Everything here is on the GPU, and is made again if that's lost.
import browser
import graphics as g
import shading { Camera2d, black }
import ./cutaway { Cutaway }
import ./exhibit { Exhibit }
import ./remains { Remains }

// `remains_at` says which visit and which moment `remains` shows. Cells change slowly, so it's
// brought up to date on every third tick.
pub type Picture { cutaway: Cutaway, remains: Remains, remains_at: (Int, Int?)? = none }

pub fn Picture.new() -> Picture { Picture { cutaway: Cutaway(), remains: Remains() } }

// The part of the world that a canvas shows.
pub fn camera(canvas: HTMLCanvasElement) -> Camera2d {
  cutaway.camera(F32(max(canvas.width, 1)) / F32(max(canvas.height, 1)))
}

// `seconds` is the time since the last picture.
pub fn Picture.draw(edit self, canvas: HTMLCanvasElement, exhibit: Exhibit, seconds: F32) {
  @update_remains(exhibit)
  @cutaway.update(exhibit, seconds)
  frame = g.Frame.new(canvas)
  view = camera(canvas)
  blur = view.size.y / F32(frame.height)
  frame.render_to_screen(black, (edit pass) => @cutaway.draw(edit pass, @remains, view, blur))
}

fn Picture.update_remains(edit self, exhibit: Exhibit) {
  now = (exhibit.visit, exhibit.ages.map(past => past.ticks / 3))
  if @remains_at == now { return }
  @remains_at = now
  if exhibit.ages is some(past) { @remains.show(past) } else { @remains.show_fresh() }
}
