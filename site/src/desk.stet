// Where the page's controls and its frame loop meet. The exhibit is too large to keep in a var, so
// the controls leave orders here, and the loop leaves a report.
import ./exhibit { Order }
import ./report { Report }
import ./request { Request }

var orders: List<Order> = []
pub var latest: Report? = none

// Nature runs the exhibit until a visitor takes over, by giving an order or pressing on the
// picture.
pub var is_left_to_nature = true

// Whatever switches nature off stops the machine too. An order to start it comes after that.
pub fn leave_to_nature(is_left: Bool) {
  if is_left {
    @orders.push(:hand_to_nature)
  } else if @is_left_to_nature {
    @orders.push(:stop_machine)
  }

  @is_left_to_nature = is_left
}

// The label of each fossil in the cabinet. The fossils themselves stay with the loop, since just
// having an exhibit's type in a var makes every tick about 40% slower.
pub var labels = Map<Request, Report>()

pub fn publish_labels(take on_show: Map<Request, Report>) { @labels = on_show }

pub type Dialog = ledger | help | cabinet | fossil(Request)

pub var dialog: Dialog? = none

// The present specimen stands still meanwhile, and nothing that's pressed acts on it.
pub live is_cabinet_open = @dialog is some(:cabinet | :fossil(_))

pub fn open_dialog(which: Dialog) { @dialog = which }

pub fn close_dialog() { @dialog = none }

pub fn send(order: Order) {
  leave_to_nature(false)
  @orders.push(order)
}

pub fn take_orders() -> List<Order> {
  if @orders.is_empty() { [] } else { replace(edit @orders, []) }
}

pub fn publish(report: Report) {
  if @latest != report { @latest = report }
}
