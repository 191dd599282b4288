// The page: it passes orders and the pointer to the exhibit, steps it, and draws it on each frame.
import browser
import graphics
import ./attendant { Notice }
import ./cabinet { Cabinet }
import ./commission { Commission }
import ./desk
import ./device
import ./exhibit { Exhibit, Pointer }
import ./keys
import ./nature { Nature }
import ./panel { Panel }
import ./picture { Picture }
import ./report { Report }
import ./slice { Gallery }
import ./stage { Stage }

const step_seconds = 1.0 / F64(exhibit.steps_per_second)

// A hidden tab gets no frames, and a slow computer mustn't fall ever further behind.
const longest_frame = 0.1

// On most screens a frame is one step long, give or take. Starting a quarter of a step in keeps
// that jitter from giving one frame no steps and the next one two.
const head_start = step_seconds / 4.0

task play {
  run while stage.screen is some(canvas)

  var show = Show { exhibit: Exhibit(:bone), nature: Nature() }
  var last_frame = await Window.next_frame(), losses_seen = 0
  loop {
    now = await Window.next_frame()
    seconds = min((now - last_frame) / 1000.0, longest_frame)
    last_frame = now
    for order in desk.take_orders() { show.exhibit.obey(order) }

    // A hidden tab gets no frames, so it can lose one GPU and find another between two of them.
    if replace(edit losses_seen, device.gpus_lost) != device.gpus_lost {
      (show.picture, show.gallery) = (none, none)
    }

    // The exhibit waits without a GPU, and behind the cabinet, so that the visitor misses nothing.
    if not desk.is_cabinet_open { show.gallery = none }
    if device.has_gpu == true {
      if desk.is_cabinet_open { show.draw_cabinet(seconds) } else { show.frame(canvas, seconds) }
    }

    desk.publish(Report.of(show.exhibit))
  }
}

// Steps are all the same length, and `unspent` is the time that's left over toward the next.
data Show {
  exhibit: Exhibit,
  nature: Nature,
  cabinet: Cabinet = Cabinet(),
  picture: Picture? = none,
  gallery: Gallery? = none,
  unspent: F64 = head_start,
}

fn Show.frame(edit self, canvas: HTMLCanvasElement, seconds: F64) {
  graphics.resize_to_display(canvas, most_pixels: picture.most_pixels)
  camera = stage.zoomed(picture.camera(canvas, @exhibit))
  pointer = stage.pointer(camera)
  @unspent += seconds
  while @unspent >= step_seconds {
    @step(pointer)
    @unspent -= step_seconds
  }

  if @picture is none { @picture = Picture() }
  edit drawn = @picture else return
  drawn.update(@exhibit, pointer?.at, F32(seconds))
  drawn.draw(canvas, @exhibit, camera)
}

fn Show.step(edit self, pointer: Pointer?) {
  if desk.is_left_to_nature {
    for order in @nature.orders(@exhibit) { @exhibit.obey(order) }
  }

  was_polishing = @exhibit.stage() == :polishing
  @exhibit.step(pointer)
  if was_polishing and @exhibit.stage() == :finished {
    @cabinet.offer(@exhibit)
    desk.publish_labels(@cabinet.labels())
  }
}

fn Show.draw_cabinet(edit self, seconds: F64) {
  if @gallery is none { @gallery = Gallery {} }
  edit drawn = @gallery else return
  drawn.frame(@cabinet, F32(seconds))
}

view Page() {
  <main class="dark" on.keydown={keys.press(event)}>
    <Stage report={desk.latest}/>
    if desk.latest is some(report) {
      <Commission report={report}/>
      <Panel report={report}/>
    }
    <Notice/>
  </main>
}
