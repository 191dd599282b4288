// Where the page's controls and its frame loop meet. The exhibit is too large to keep in a var, so
// the controls leave orders here, and the loop leaves a report.
import ./exhibit { Order }
import ./report { Report }
import ./request { Request }

// ## Orders, and who gives them

var orders: List<Order> = []

// Nature runs the exhibit until a visitor takes over.
pub var is_left_to_nature = true

pub fn hand_to_nature() {
  @orders.push(:hand_to_nature)
  @is_left_to_nature = true
}

// Every way of taking over comes here: nature's switch, an order, a press on the picture and
// zooming in on the slice. The machine stops with nature.
pub fn take_over() {
  if @is_left_to_nature { stop_machine() }
  @is_left_to_nature = false
}

// A press on the picture also stops a machine that the visitor started.
pub fn take_over_by_hand() {
  take_over()
  stop_machine()
}

// A visitor's order. It comes after the taking over, so it can start the machine again.
pub fn send(order: Order) {
  take_over()
  @orders.push(order)
}

// This goes by the stage, since the order that starts the machine may still be on its way.
fn stop_machine() {
  if @latest?.stage is some(:sawing | :polishing | :finished) { @orders.push(:stop_machine) }
}

pub fn take_orders() -> List<Order> {
  if @orders.is_empty() { [] } else { replace(edit @orders, []) }
}

// ## Reports

pub var latest: Report? = none

pub fn publish(report: Report) {
  if @latest != report { @latest = report }
}

// The label of each fossil in the cabinet. The fossils themselves stay with the loop, since just
// having an exhibit's type in a var makes every tick about 40% slower.
pub var labels = Map<Request, Report>()

pub fn publish_labels(take on_show: Map<Request, Report>) { @labels = on_show }

// ## Dialogs

pub type Dialog = ledger | help | cabinet | fossil(Request)

pub var dialog: Dialog? = none

// The present specimen stands still meanwhile, and nothing that's pressed acts on it.
pub live is_cabinet_open = @dialog is some(:cabinet | :fossil(_))

pub fn open_dialog(which: Dialog) { @dialog = which }

pub fn close_dialog() { @dialog = none }
