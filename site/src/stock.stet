// The books for one mineral: where every microgram of it is, and how it moves from cell to cell.
import ./cell { Cell }
import ./grid { Place, count, width }
import ./mineral { Rate }
import ./pocket { is_sealed, one_changes, total }

// The share of a cell's dissolved mineral that would leave by each side in one tick.
pub data Outflow { left: Rate = 0, right: Rate = 0, up: Rate = 0, down: Rate = 0 }

// `in_stone` is a running total, so that the ledger can be read on every frame.
pub type Stock {
  pub readonly dissolved: List<Size>,
  pub readonly deposited: List<Size>,
  pub readonly brought: Size = 0,
  pub readonly in_stone: Size = 0,
  pub readonly carried_away: Size = 0,
} where dissolved.size == count and deposited.size == count
  // All that the water ever brought is dissolved, deposited or carried away.
  claim @brought == @dissolved.sum() + @deposited.sum() + @carried_away
  claim @in_stone == @deposited.sum()

pub fn Stock.new() -> Stock {
  claim result.brought == 0
  claim every at in 0..count { result.deposited[at] == 0 }

  Stock { dissolved: List.filled(count, 0), deposited: List.filled(count, 0) }
}

// How much of the mineral a pocket has, in its water and in its stone.
pub spec fn Stock.held_in(self, pocket: [Bool]) -> Int {
  total(@dissolved, pocket) + total(@deposited, pocket)
}

// Adds mineral from outside to a cell's water.
pub fn Stock.pour(edit self, at: Place, amount: Size) {
  claim @brought == old @brought + amount and @carried_away == old @carried_away
  claim @dissolved == (old @dissolved).with_item_at(at, old @dissolved[at] + amount)
  claim @deposited == old @deposited
  claim every pocket: List<Bool> {
    if pocket.get(at) == false { @held_in(pocket) == (old self).held_in(pocket) }
  }

  add(edit @dissolved, at, amount)
  @brought += amount
}

// Lets a share of the mineral in a cell's water flow out of the world.
pub fn Stock.drain(edit self, at: Place, share: Rate) {
  claim @carried_away == old @carried_away + old @dissolved[at] * share / 1000
  claim @dissolved
    == (old @dissolved).with_item_at(at, old @dissolved[at] - old @dissolved[at] * share / 1000)
  claim @brought == old @brought and @deposited == old @deposited
  claim every pocket: List<Bool> {
    if pocket.get(at) == false { @held_in(pocket) == (old self).held_in(pocket) }
  }

  amount = @dissolved[at] * share / 1000
  add(edit @dissolved, at, -amount)
  @carried_away += amount
}

// Turns some of the mineral in a cell's water to stone, in that cell.
pub fn Stock.deposit(edit self, at: Place, amount: Size) {
  require amount <= @dissolved[at]
  claim @dissolved == (old @dissolved).with_item_at(at, old @dissolved[at] - amount)
  claim @deposited == (old @deposited).with_item_at(at, old @deposited[at] + amount)
  claim @brought == old @brought and @carried_away == old @carried_away
  claim every pocket: List<Bool> { @held_in(pocket) == (old self).held_in(pocket) }

  add(edit @dissolved, at, -amount)
  add(edit @deposited, at, amount)
  @in_stone += amount
}

// Moves mineral between neighbors for one tick. The outflows only say what the water would like to
// do. Whatever they are, nothing is made or lost, and nothing enters or leaves a sealed cell.
pub fn Stock.seep(edit self, cells: [Cell], outflows: [Outflow]) {
  require cells.size == count and outflows.size == count
  claim @brought == old @brought and @carried_away == old @carried_away
  claim @deposited == old @deposited
  claim every pocket: List<Bool> {
    if is_sealed(cells, pocket) { @held_in(pocket) == (old self).held_in(pocket) }
  }

  // Every trade is worked out from the same moment, so the order of the cells doesn't skew them.
  before = copy @dissolved
  for at in 0..count {
    // Each trade is between two open cells, so both are on the same side of any sealed border.
    invariant every pocket: List<Bool> {
      if is_sealed(cells, pocket) { total(@dissolved, pocket) == total(before, pocket) }
    }

    if cells[at].is_sealed() { continue }
    (right, below) = (at + 1, at + width)
    if at % width < width - 1 and not cells[right].is_sealed() {
      net = before[at] * outflows[at].right - before[right] * outflows[right].left
      trade(edit @dissolved, at, right, net / 1000)
    }

    if below < count and not cells[below].is_sealed() {
      net = before[at] * outflows[at].down - before[below] * outflows[below].up
      trade(edit @dissolved, at, below, net / 1000)
    }
  }
}

// Moves an amount from one cell to another, or back if it's negative, as far as there's any to
// move.
fn trade(edit amounts: List<Size>, from: Place, to: Place, wanted: Int) {
  proved require amounts.size == count
  claim amounts.size == count and amounts.sum() == (old amounts).sum()
  claim every pocket: List<Bool> {
    if pocket.get(from) == pocket.get(to) { total(amounts, pocket) == total(old amounts, pocket) }
  }

  amount = min(max(wanted, -amounts[to]), amounts[from])
  add(edit amounts, from, -amount)
  add(edit amounts, to, amount)
}

fn add(edit amounts: List<Size>, at: Place, change: Int) {
  proved require amounts.size == count
  claim amounts == (old amounts).with_item_at(at, old amounts[at] + change)
  claim every pocket: List<Bool> {
    total(amounts, pocket) - total(old amounts, pocket)
      == if pocket.get(at) == true { change } else { 0 }
  } by {
    one_changes(old amounts, amounts, at, pocket)
  }

  amounts[at] += change
}
