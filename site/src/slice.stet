// A fossil from the cabinet, on a canvas of its own. The bench's shader draws it from its cells, so
// it's sharp at any size, and comes back after a lost GPU.
import browser
import graphics
import shading { Vec2 }
import extra/zoomable { Zoom }
import ./device
import ./exhibit { Exhibit }
import ./picture { SlicePicture }
import ./stage

// `hover` runs from (0, 0) to (1, 1) across the canvas. Nothing is drawn while it's covered.
pub view Slice(
  fossil: Frozen<Exhibit>,
  zoom: Zoom = Zoom.new(),
  hover: Vec2? = none,
  is_covered: Bool = false,
) {
  var screen: HTMLCanvasElement? = none

  task show {
    run while @screen is some(canvas) and device.has_gpu == true and not is_covered
    restart on device.gpus_lost

    var drawn = SlicePicture(fossil.value), last_frame = await Window.next_frame()
    loop {
      now = await Window.next_frame()
      graphics.resize_to_display(canvas, most_pixels: picture.most_pixels)
      camera = stage.zoomed_by(zoom, picture.camera(canvas, fossil.value))
      lamp = hover.map(at => camera.top_left + at * camera.size)
      drawn.move_lamp(fossil.value, lamp, F32((now - last_frame) / 1000.0))
      drawn.draw(canvas, camera)
      last_frame = now
    }
  }

  <canvas role="img" aria-label="The polished slice" on.mount={@screen = element}></canvas>
  if device.has_gpu == false { <span class="no-gpu">"This page needs WebGPU."</span> }
}
