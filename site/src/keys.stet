// The keys that work at each stage, and the dialog that lists them.
import widgets/dialog
import widgets/shortcuts { Command }
import ./ages { strongest }
import ./desk
import ./exhibit { Order }
import ./heading { Heading }
import ./mineral { Mineral }
import ./report { Report }

var listener = shortcuts.Listener()

// Sends the order for a key that has gone down anywhere on the page, if it has one.
pub fn press(event: KeyEvent) {
  if desk.is_cabinet_open { return }
  report = desk.latest else return
  order = @listener.press(event, commands(report)) else return
  if not event.repeat or can_repeat(order) { desk.send(order) }
}

// A key that's held repeats its order, but P's would undo itself each time.
fn can_repeat(order: Order) -> Bool { order != :pause_or_play }

fn commands(report: Report) -> List<Command<Order>> {
  match report.stage {
    :burying => [
      command("s", "Choose sand", :choose_sediment(:sand)),
      command("c", "Choose clay", :choose_sediment(:clay)),
      command("f", "Send a flood", :flood),
    ]
    :soaking => while_soaking(report)
    :sawing | :polishing => [command("m", "Let the machine do it", :leave_to_machine)]
    :finished => [command("n", "Bury another", :start(report.specimen.next()))]
  }
}

fn while_soaking(report: Report) -> List<Command<Order>> {
  waters = Mineral.all.map(
    mineral => command("{Int(mineral) + 1}", mineral.title, :choose_mineral(mineral))
  )
  strength = report.water.strength

  // Even an order that does nothing would switch nature off.
  rinsing: List<Command<Order>> = if report.is_over { [] } else { [command("r", "Rinse", :rinse)] }
  waters + rinsing + [
    command("w", "Weaker water", :choose_strength(max(strength - 1, 0))),
    command("s", "Stronger water", :choose_strength(min(strength + 1, strongest))),
    command("p", "Pause or play", :pause_or_play),
    command("h", "Hurry", :choose_pace(:fast)),
    command("d", "Dig it up", :dig_up),
  ]
}

fn command(keys: Str, label: Str, order: Order) -> Command<Order> {
  Command { id: order, label, keys }
}

pub view Help(report: Report, on.close) {
  <dialog.Dialog class="help" aria-label="How it works" on.close={on.close()}>
    <Heading title="How it works"/>
    <p>
      "Groundwater seeps from left to right, and its minerals replace the specimen cell by cell. A cell keeps its texture only if it's replaced before it rots. One that rots leaves a hollow, which may fill with banded agate."
    </p>
    <p>
      "Thin water is too slow. Strong water crusts the outside, and once that's sealed, nothing more gets in, not even a rinse."
    </p>
    <p>
      "To press on the picture with the keys, go to it with Tab, aim with the arrows and hold Space."
    </p>
    <shortcuts.Sheet commands={commands(report)}/>
    <footer><button on.click={on.close()}>"Close"</button></footer>
  </dialog.Dialog>
}
