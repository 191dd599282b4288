// The canvas, with the text that lies over it, and what the pointer is doing there.
import browser
import shading { Camera2d, Vec2, vec2 }
import extra/zoomable { Zoom, Zoomable }
import ./advice
import ./desk
import ./exhibit { Pointer }
import ./report { Report }

pub var screen: HTMLCanvasElement? = none
var touch: Touch? = none
var zoom = Zoom.new()

// `at` runs from (0, 0) to (1, 1) across the canvas.
data Touch { at: Vec2, is_pressed: Bool }

fn follow(event: PointerEvent, is_pressed: Bool) {
  at = vec2(F32(event.x / max(event.width, 1.0)), F32(event.y / max(event.height, 1.0)))
  @touch = Touch { at, is_pressed }
}

fn press(event: PointerEvent) {
  desk.leave_to_nature(false)
  follow(event, true)
}

// Where the pointer is in the world, if it's over the canvas.
pub fn pointer(camera: Camera2d) -> Pointer? {
  seen = try @touch
  Pointer { at: camera.top_left + seen.at * camera.size, is_pressed: seen.is_pressed }
}

// The part of the camera's view that the visitor has zoomed in on.
pub fn zoomed(camera: Camera2d) -> Camera2d {
  size = camera.size / F32(@zoom.scale)
  middle = camera.top_left + vec2(F32(@zoom.x), F32(@zoom.y)) * camera.size
  Camera2d { top_left: middle - size / 2, size }
}

pub view Stage(report: Report?, has_gpu: Bool?) {
  live is_finished = report?.stage == :finished

  task zoom_out {
    restart on @is_finished

    @zoom = Zoom.new()
  }

  // Nature mustn't take the slice away from someone who's looking closely at it.
  task keep_slice {
    run while @zoom.scale > 1

    desk.leave_to_nature(false)
  }

  <div class="stage">
    <canvas
      role="img"
      aria-label="The specimen, in the ground or on the bench"
      on.mount={@screen = element}
      on.pointerdown={press(event)}
      on.pointermove={follow(event, @touch?.is_pressed == true)}
      on.pointerup={follow(event, false)}
      on.pointercancel={follow(event, false)}
      on.pointerleave={@touch = none}
    ></canvas>
    // The frame is empty, and only gathers the gestures. The shaders draw the zoomed slice, which
    // keeps it sharp.
    if @is_finished {
      <Zoomable
        class="lens"
        label="The polished slice"
        zoom={edit @zoom}
        fills={true}
        wheel_zooms={true}
        on.pointermove={follow(event, false)}
        on.pointerleave={@touch = none}
      >
        <div class="glass"></div>
      </Zoomable>
    }
    if has_gpu == false { <p class="no-gpu">"This page needs WebGPU."</p> }
    if has_gpu == true and report is some(latest) {
      if latest.stage == :soaking { <p class="clock">"{latest.million_years} million years"</p> }
      <p class="advice" role="status">{advice.for_visitor(latest)}</p>
    }
  </div>
}
