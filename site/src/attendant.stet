// Watches the whole page for use, and hands the exhibit back to nature once a visitor has gone.
import browser
import ./desk
import ./lull { Lull, Sign }
import ./stage

var quiet = Lull(Clock.monotonic())

// Opening a dialog doesn't switch nature off, but one that's left open hides the exhibit.
live is_taken = not desk.is_left_to_nature or desk.dialog is not none

fn hear(sign: Sign) { @quiet.hear(sign, Clock.monotonic()) }

// Each event says which buttons are down, so a release that was missed is made up for by the next
// move. Only the main one holds, since the browser's menu may swallow the release of another.
fn follow(event: browser.PointerEvent) {
  by = lull.Presser.pointer(event.pointer_id)
  hear(if event.buttons == 1 and not event.ctrl_key { :hold(by) } else { :release(by) })
}

fn check_visibility() {
  hear(if document.hidden { :hide } else { :show })
}

// These capture each event at the window, since a dialog or a widget may keep it to itself.
task watch {
  window.on_pointerdown(event => follow(event), capture: true)
  window.on_pointermove(event => follow(event), capture: true)
  window.on_pointerup(event => follow(event), capture: true)
  window.on_pointercancel(event => hear(:release(:pointer(event.pointer_id))), capture: true)
  window.on_wheel(_ => hear(:use), capture: true, passive: true)

  // Space presses, on the picture or on a button. Other keys repeat while they're held.
  window.on_keydown(
    event => hear(if event.key == " " { :hold(:keyboard) } else { :use }),
    capture: true,
  )
  window.on_keyup(
    event => hear(if event.key == " " { :release(:keyboard) } else { :use }),
    capture: true,
  )

  // A finger that scrolls the panel is no longer a pointer, and a screen reader may never be one.
  window.on_touchmove(_ => hear(:use), capture: true, passive: true)
  window.on_touchend(_ => hear(:use), capture: true, passive: true)
  window.on_click(_ => hear(:use), capture: true)
  window.on_input(_ => hear(:use), capture: true)

  window.on_blur(_ => hear(:lose_focus))
  document.on_visibilitychange(_ => check_visibility())
  check_visibility()
  loop {
    await sleep(250ms)
    hear(:tick)
  }
}

task hand_back {
  run while @is_taken and @quiet.visitor() == :gone

  desk.close_dialog()
  stage.zoom_out()
  desk.hand_to_nature()
}

// The popover has to be its parent's only child, to be shown above a dialog.
pub view Notice() {
  <div>
    if @is_taken and @quiet.visitor() == :leaving {
      <p class="notice" role="alert" popover="manual" on.mount={Window.show_above_modals(element)}>
        "Nature takes over soon. Touch anything to carry on."
      </p>
    }
  </div>
}
