// Where the page's controls and its frame loop meet. The exhibit is too large to keep in a var, so
// the controls leave orders here, and the loop leaves a report.
import ./exhibit { Order }
import ./report { Report }

var orders: List<Order> = []
pub var latest: Report? = none

pub fn send(order: Order) { @orders.push(order) }

pub fn take_orders() -> List<Order> {
  if @orders.is_empty() { [] } else { replace(edit @orders, []) }
}

pub fn publish(report: Report) {
  if @latest != report { @latest = report }
}
