// The canvas, with the text that lies over it, and what the pointer is doing there.
import browser
import shading { Camera2d, Vec2, vec2 }
import extra/zoomable { Zoom }
import ./advice
import ./desk
import ./device { NoGpu }
import ./exhibit { Pointer }
import ./lens { Lens, in_world, place_of, zoomed_by }
import ./lull { Presser }
import ./report { Report }

pub var screen: HTMLCanvasElement? = none
var zoom = Zoom.new()

// Places here run from (0, 0) to (1, 1) across the canvas.
data Press { by: Presser, at: Vec2 }

// The presses that are being held, with the oldest first.
var presses: List<Press> = []
var hover: Vec2? = none

// Where the arrow keys have gone to, and how far each one moves that.
var marker = vec2(0.5, 0.5)
const stride: F32 = 0.025

fn press(by: Presser, at: Vec2) {
  if not @presses.any(held => held.by == by) { @presses.push(Press { by, at }) }
}

fn follow(by: Presser, at: Vec2) {
  @hover = at
  for edit held in @presses {
    if held.by == by { held.at = at }
  }
}

fn release(by: Presser) { @presses.retain(held => held.by != by) }

fn leave(by: Presser) {
  @hover = none
  release(by)
}

// Another button, or Ctrl on a Mac, opens the browser's menu, which may swallow the release.
fn is_press(event: PointerEvent) -> Bool { event.button == 0 and not event.ctrl }

fn move_marker(across: F32, down: F32) {
  @marker = (@marker + vec2(across, down) * stride).max(Vec2.zero()).min(vec2(1.0, 1.0))
  follow(:keyboard, @marker)
}

fn press_marker() {
  desk.take_over_by_hand()
  press(:keyboard, @marker)
}

// Where the pointer is in the world, if it's over the canvas. Of several fingers, it's the first.
pub fn pointer(camera: Camera2d) -> Pointer? {
  at = @presses.first()?.at else try @hover
  Pointer { at: in_world(at, camera), is_pressed: not @presses.is_empty() }
}

// The part of the camera's view that the visitor has zoomed in on.
pub fn zoomed(camera: Camera2d) -> Camera2d { zoomed_by(@zoom, camera) }

pub fn zoom_out() { @zoom = Zoom.new() }

pub view Stage(report: Report?) {
  live is_finished = report?.stage == :finished

  task start_zoomed_out {
    restart on @is_finished

    zoom_out()
  }

  // Nature mustn't take the slice away from someone who's looking closely at it.
  task keep_slice {
    run while @zoom.scale > 1

    desk.take_over()
  }

  // A tap may be over before the next frame, so taking over can't be left to what a step sees.
  <div class="stage" on.pointerdown={if is_press(event) { desk.take_over_by_hand() }}>
    <canvas
      role="application"
      aria-label="The specimen, in the ground or on the bench"
      tabindex="0"
      on.mount={@screen = element}
      on.pointerdown={if is_press(event) { press(:pointer(event.id), place_of(event)) }}
      on.pointermove={follow(:pointer(event.id), place_of(event))}
      on.pointerup={release(:pointer(event.id))}
      on.pointercancel={release(:pointer(event.id))}
      on.pointerleave={leave(:pointer(event.id))}
      on.keydown.left={move_marker(-1, 0)}
      on.keydown.right={move_marker(1, 0)}
      on.keydown.up={move_marker(0, -1)}
      on.keydown.down={move_marker(0, 1)}
      on.keydown.space={press_marker()}
      on.keyup={if event.key == " " { release(:keyboard) }}
      on.blur={leave(:keyboard)}
    ></canvas>
    <i class="marker" style.left="{@marker.x * 100}%" style.top="{@marker.y * 100}%"></i>
    if @is_finished { <Lens seen={edit @zoom} pointer_at={edit @hover}/> }
    <NoGpu/>
    if device.has_gpu == true and report is some(latest) {
      if latest.stage == :soaking { <p class="clock">"{latest.million_years} million years"</p> }
      <p class="advice" role="status">{advice.for_visitor(latest)}</p>
    }
  </div>
}
