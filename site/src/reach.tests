import ./testing/samples { sealed_cell }

const inside = grid.place(10, 10)

// One cell that's walled in on its four sides, and others that lie in the open.
fn reach_with(walled: Cell, open: [Cell]) -> Reach {
  var cells = List.filled(count, Cell.sediment())
  cells[inside] = walled
  for wall in grid.neighbors(inside) { cells[wall] = sealed_cell() }
  for k, cell in open { cells[grid.place(20 + k, 10)] = cell }
  Reach.of(cells)
}

test "tissue and hollows only count where the water can get to them" (is_tissue_inside: Bool) {
  walled = if is_tissue_inside { Cell.fresh() } else { Cell.cavity() }
  var filled = Cell.cavity(), rotted = Cell.fresh()
  _ = filled.absorb(:iron, cell.body_size, 0, 1000)
  rotted.decay(cell.full_freshness)

  expect reach_with(walled, []) == :nothing
  expect reach_with(walled, [filled]) == :stone
  expect reach_with(walled, [Cell.cavity(), filled]) == :hollow
  expect reach_with(walled, [filled, rotted]) == :hollow
  expect reach_with(walled, [rotted, Cell.fresh(), filled]) == :tissue(cell.full_freshness)
}

fn decayed_to(freshness: Freshness) -> Cell {
  var tissue = Cell.fresh()
  tissue.decay(cell.full_freshness - freshness)
  tissue
}

test "the least fresh cell is the least of the tissue that the water can get to" {
  var copied = decayed_to(20)
  _ = copied.absorb(:iron, 1_000_000, 0, 0)
  open = [decayed_to(900), decayed_to(0), decayed_to(300), copied, decayed_to(600)]
  expect reach_with(decayed_to(10), open) == :tissue(300)
}
