// Cells and ledgers that tests make or count by hand.
import ../cell { Cell }
import ../grid { count }
import ../ground { Account }
import ../reach

pub fn sealed_cell() -> Cell {
  var sealed = Cell.fresh()
  _ = sealed.absorb(:calcite, 9_000_000, 9_000_000, 0)
  sealed
}

// How many cells still have room for mineral, but lie in a sealed pocket.
pub fn unfilled_and_cut_off(cells: [Cell]) -> Int {
  is_cut_off = reach.cut_off(cells)
  List.filled_by(count, at => at).count(at => is_cut_off[at] and not cells[at].is_solid())
}

// A ledger with these deposits, in the order of `Mineral.all`.
pub fn ledger_of(deposits: [Int]) -> List<Account> {
  deposits.map(deposited => Account {
    brought: deposited + 7,
    dissolved: 7,
    deposited,
    carried_away: 0,
  })
}
