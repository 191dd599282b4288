import ./testing/samples { sealed_cell, unfilled_and_cut_off }

test "a cell is cut off when it's walled in on all four sides, and not on three" (has_gap: Bool) {
  walls = if has_gap { 3 } else { 4 }
  var cells = List.filled(count, Cell.sediment())
  inside = grid.place(10, 10)
  cells[inside] = Cell.fresh()
  for wall in grid.neighbors(inside)[..walls] { cells[wall] = sealed_cell() }
  found = Survey.of(cells)
  expect (found.fresh, found.copied, unfilled_and_cut_off(cells)) == (1, walls, walls - 3)
  expect (found.percent_sealed(), found.percent_fresh()) == (walls * 25, 100)
}

test "nearly all isn't shown as all" {
  expect Survey { copied: 999, rotted: 1 }.percent(999) == 99
  expect Survey {}.percent(0) == 0
}

test "a late copy keeps its texture, but not its finest detail" {
  var cells = List.filled(count, Cell.sediment())
  for k, loss in [600_000, 600_001] {
    cells[k] = Cell.fresh()
    cells[k].decay(loss)
    _ = cells[k].absorb(:iron, 1_000_000, 0, 0)
  }

  expect (Survey.of(cells).copied, Survey.of(cells).crisp) == (2, 1)
}

test "hollow is unfilled cavity and unfilled rot, out of the whole specimen, and not pores" {
  var cells = List.filled(count, Cell.sediment())
  for k in 0..8 {
    cells[k] = if k < 2 { Cell.cavity() } else { Cell.fresh() }
  }

  expect Survey.of(cells).percent_hollow() == 25

  // One cavity is filled, and a cell that was two fifths replaced rots.
  _ = cells[0].absorb(:iron, 20_000, 0, 1000)
  _ = cells[2].absorb(:iron, 200_000, 0, 0)
  cells[2].decay(full_freshness)
  expect Survey.of(cells).percent_hollow() == 20
}
