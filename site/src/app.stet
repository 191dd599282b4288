// The page: it passes orders and the pointer to the exhibit, steps it, and draws it on each frame.
import browser
import gpu
import graphics
import ./desk
import ./exhibit { Exhibit }
import ./panel { Panel }
import ./picture { Picture }
import ./report { Report }
import ./stage { Stage }

const step_seconds = 1.0 / F64(exhibit.steps_per_second)

// A hidden tab gets no frames, and a slow computer mustn't fall ever further behind.
const longest_frame = 0.1

var has_gpu: Bool? = none

// A browser may take its GPU away, as after a long sleep, and then have none for a while.
task find_gpu {
  loop {
    @has_gpu = await gpu.start()
    if @has_gpu == true {
      await gpu.lost()
      @has_gpu = none
    }

    await sleep(2s)
  }
}

task play {
  run while stage.screen is some(canvas)

  var shown = Exhibit(:bone), drawing: Picture? = none
  var last_frame = await Window.next_frame(), unspent = step_seconds / 4.0
  loop {
    now = await Window.next_frame()
    seconds = min((now - last_frame) / 1000.0, longest_frame)
    last_frame = now
    for order in desk.take_orders() { shown.obey(order) }

    // Without a GPU the exhibit waits, so that the visitor misses nothing.
    if @has_gpu != true { drawing = none } else if drawing is none { drawing = Picture() }
    if edit drawing is some(drawn) {
      unspent += seconds
      steps = (unspent / step_seconds).to_int_clamped()
      unspent -= F64(steps) * step_seconds
      show_frame(canvas, edit shown, edit drawn, steps, F32(seconds))
    }

    desk.publish(Report.of(shown))
  }
}

fn show_frame(
  canvas: HTMLCanvasElement,
  edit shown: Exhibit,
  edit drawn: Picture,
  steps: Int,
  seconds: F32,
) {
  graphics.resize_to_display(canvas, most_pixels: 2_500_000)
  camera = stage.zoomed(picture.camera(canvas, shown))
  pointer = stage.pointer(camera)
  for _ in 0..steps { shown.step(pointer) }
  drawn.update(shown, pointer?.at, seconds)
  drawn.draw(canvas, shown, camera)
}

view Page() {
  <main class="dark">
    <Stage report={desk.latest} has_gpu={@has_gpu}/>
    if desk.latest is some(report) { <Panel report={report}/> }
  </main>
}
