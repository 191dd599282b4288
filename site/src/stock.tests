import ./testing/samples { sealed_cell }

const spreading = Outflow { left: 100, right: 200, up: 50, down: 150 }

fn open_ground() -> List<Cell> { List.filled(count, Cell.sediment()) }

test "mineral seeps to each side by that side's share" {
  var stock = Stock()
  at = grid.place(10, 10)
  stock.pour(at, 1000)
  stock.seep(open_ground(), List.filled(count, spreading))
  expect grid.neighbors(at).map(next => stock.dissolved[next]) == [100, 200, 50, 150]
  expect stock.dissolved[at] == 500
}

test "mineral doesn't wrap from the end of one row to the start of the next" {
  var stock = Stock()
  stock.pour(grid.place(width - 1, 10), 1000)
  stock.seep(open_ground(), List.filled(count, spreading))
  expect stock.dissolved[grid.place(0, 11)] == 0
}

test "a cell that's asked for more than it has gives just what it has" {
  var stock = Stock()
  stock.pour(grid.place(10, 10), 1000)
  greedy = Outflow { left: 1000, right: 1000, up: 1000, down: 1000 }
  stock.seep(open_ground(), List.filled(count, greedy))
  expect stock.dissolved.sum() == 1000 and stock.dissolved[grid.place(10, 10)] == 0
}

test "a wall of sealed cells keeps mineral out, until it has a gap" (has_gap: Bool) {
  var cells = open_ground(), stock = Stock()
  inside = grid.place(10, 10)
  for wall in grid.neighbors(inside) { cells[wall] = sealed_cell() }
  if has_gap { cells[inside - 1] = Cell.fresh() }

  stock.pour(grid.place(8, 10), 100_000)
  for _ in 0..5 { stock.seep(cells, List.filled(count, spreading)) }
  expect (stock.dissolved[inside] > 0) == has_gap
}

test "the books show what was poured, deposited and drained" {
  var stock = Stock()
  stock.pour(7, 1000)
  stock.deposit(7, 200)
  stock.drain(7, 250)
  expect (stock.brought, stock.dissolved[7], stock.deposited[7], stock.carried_away)
    == (1000, 600, 200, 200)
}
