// Zooming and pointing at a picture, for the stage and for the cabinet's close-up. A place runs
// from (0, 0) to (1, 1) across the canvas.
import shading { Camera2d, Vec2, vec2 }
import extra/zoomable { Zoom, Zoomable }

pub fn place_of(event: PointerEvent) -> Vec2 {
  vec2(F32(event.x / max(event.width, 1.0)), F32(event.y / max(event.height, 1.0)))
}

// The point of the world that a camera shows at a place.
pub fn in_world(place: Vec2, camera: Camera2d) -> Vec2 { camera.top_left + place * camera.size }

// The part of a camera's view that has been zoomed in on.
pub fn zoomed_by(zoom: Zoom, camera: Camera2d) -> Camera2d {
  size = camera.size / F32(zoom.scale)
  middle = in_world(vec2(F32(zoom.x), F32(zoom.y)), camera)
  Camera2d { top_left: middle - size / 2, size }
}

// The frame is empty, and only gathers the gestures. The shaders draw the zoomed slice, which keeps
// it sharp.
pub view Lens(edit seen: Zoom, edit pointer_at: Vec2?) {
  <Zoomable
    class="lens"
    label="The polished slice"
    zoom={edit @seen}
    fills={true}
    wheel_zooms={true}
    on.pointermove={@pointer_at = place_of(event)}
    on.pointerleave={@pointer_at = none}
  >
    <div class="glass"></div>
  </Zoomable>
}
