// The page: it passes the pointer to the exhibit, steps it, and has it drawn on each frame.
import browser
import gpu
import graphics
import shading { Vec2, vec2 }
import ./exhibit { Exhibit, Pointer }
import ./advice
import ./desk
import ./panel { Panel }
import ./picture { Picture }
import ./report { Report }

const step_seconds = 1.0 / F64(exhibit.steps_per_second)

// A hidden tab gets no frames, and a slow computer mustn't fall ever further behind.
const longest_frame = 0.1

var screen: HTMLCanvasElement? = none
var has_gpu: Bool? = none
var touch: Touch? = none

// `at` runs from (0, 0) to (1, 1) across the canvas.
data Touch { at: Vec2, is_pressed: Bool }

fn follow(event: PointerEvent, is_pressed: Bool) {
  at = vec2(F32(event.x / max(event.width, 1.0)), F32(event.y / max(event.height, 1.0)))
  @touch = Touch { at, is_pressed }
}

// A browser may take its GPU away, as after a long sleep, and then have none for a while.
task find_gpu {
  loop {
    @has_gpu = await gpu.start()
    if @has_gpu == true {
      await gpu.lost()
      @has_gpu = none
    }

    await sleep(2s)
  }
}

task play {
  run while @screen is some(canvas)

  var shown = Exhibit(:bone), drawn: Picture? = none
  var last_frame = await Window.next_frame(), unspent = step_seconds / 4.0
  loop {
    now = await Window.next_frame()
    seconds = min((now - last_frame) / 1000.0, longest_frame)
    last_frame = now
    for order in desk.take_orders() { shown.obey(order) }
    desk.publish(Report.of(shown))
    if @has_gpu != true {
      drawn = none
      continue
    }

    graphics.resize_to_display(canvas, most_pixels: 2_500_000)
    camera = picture.camera(canvas, shown)
    pointer = @touch.map(seen => Pointer {
      at: camera.top_left + seen.at * camera.size,
      is_pressed: seen.is_pressed,
    })

    unspent += seconds
    while unspent >= step_seconds {
      shown.step(pointer)
      unspent -= step_seconds
    }

    if drawn is none { drawn = Picture() }
    if edit drawn is some(it) {
      it.update(shown, pointer?.at, F32(seconds))
      it.draw(canvas, shown, camera)
    }
  }
}

view Page() {
  <main class="dark">
    <div class="stage">
      <canvas
        role="img"
        aria-label="The specimen, in the ground or on the bench"
        on.mount={@screen = element}
        on.pointerdown={follow(event, true)}
        on.pointermove={follow(event, @touch?.is_pressed == true)}
        on.pointerup={follow(event, false)}
        on.pointercancel={follow(event, false)}
      ></canvas>
      if desk.latest is some(report) and @has_gpu == true {
        if report.stage == :soaking { <p class="clock">"{report.million_years} million years"</p> }
        <p class="advice" role="status">{advice.for_visitor(report)}</p>
      }
      if @has_gpu == false { <p class="no-gpu">"This page needs WebGPU."</p> }
    </div>
    if desk.latest is some(report) { <Panel report={report}/> }
  </main>
}
