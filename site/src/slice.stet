// The cabinet's canvases. The bench's shader draws each fossil from its cells, so it's sharp at any
// size, and comes back after a lost GPU.
import browser
import graphics
import shading { Vec2 }
import extra/zoomable { Zoom }
import ./cabinet { Cabinet }
import ./desk
import ./device { NoGpu }
import ./exhibit { Exhibit }
import ./lens { Lens, in_world, zoomed_by }
import ./picture { SlicePicture }
import ./request { Request }

var place_canvases = Map<Request, HTMLCanvasElement>()
var close_up_canvas: HTMLCanvasElement? = none

// The close-up has its own zoom, so looking leaves the present specimen and nature alone.
var zoom = Zoom.new()
var hover: Vec2? = none

// The pictures are made when they're first seen. The cabinet can't change while it's open, so make
// a new Gallery each time that it is.
pub data Gallery { pictures: Map<Request, SlicePicture> = Map() }

pub fn Gallery.frame(edit self, cabinet: Cabinet, seconds: F32) {
  for request, fossil in cabinet.fossils {
    if not @pictures.has(request) { @pictures[request] = SlicePicture(fossil.value) }
    show(edit @pictures[request], request, fossil.value, seconds)
  }
}

// A close-up hides all of the places.
fn show(edit drawn: SlicePicture, request: Request, fossil: Exhibit, seconds: F32) {
  is_close = desk.dialog == :fossil(request)
  if not is_close and desk.dialog != :cabinet { return }
  canvas = (if is_close { @close_up_canvas } else { @place_canvases.get(request) }) else return

  // It may be left over from the last time that the cabinet was open.
  if not canvas.is_connected { return }
  graphics.resize_to_display(canvas, most_pixels: picture.most_pixels)
  whole = picture.camera(canvas, fossil)
  camera = if is_close { zoomed_by(@zoom, whole) } else { whole }
  pointer = if is_close { @hover.map(at => in_world(at, camera)) } else { none }
  drawn.move_lamp(fossil, pointer, seconds)
  drawn.draw(canvas, camera)
}

pub view SmallSlice(request: Request) {
  <canvas on.mount={@place_canvases[request] = element}></canvas>
  <NoGpu/>
}

pub view FullSlice() {
  fn begin(canvas: HTMLCanvasElement) {
    @close_up_canvas = canvas
    @zoom = Zoom.new()
    @hover = none
  }

  <div class="stage">
    <canvas on.mount={begin(element)}></canvas>
    <Lens seen={edit @zoom} pointer_at={edit @hover}/>
    <NoGpu/>
  </div>
}
