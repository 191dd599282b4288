// Keeps a cell in water that has these micrograms, and returns how many ticks it took to be done.
fn soak_until(edit cell: Cell, dissolved: Size, loss: Size, is_done: fn(Cell) -> Bool) -> Int {
  var ticks = 0
  while not is_done(cell) {
    _ = cell.absorb(:iron, dissolved, dissolved, 0)
    cell.decay(loss)
    ticks += 1
  }

  ticks
}

test "tissue that's replaced in time keeps its texture, however long it lies afterward" {
  var cell = Cell.fresh()
  expect soak_until(edit cell, 10_000, 1000, it => it.fabric != :fresh) == 50
  cell.decay(full_freshness)
  expect cell.fabric == :copied and cell.freshness == 951_000
}

test "tissue that decays first fills with plain stone, and never gets its texture back" {
  var cell = Cell.fresh()
  _ = soak_until(edit cell, 10_000, 100_000, it => it.fabric != :fresh)
  expect cell.fabric == :rotted and cell.replica == 4000 and cell.hollow == 16_000

  _ = cell.absorb(:silica, 50_000, 0, 1000)
  expect cell.is_solid() and cell.fabric == :rotted and cell.filling == 16_000
}

test "water that's twice as strong seals a cell sixteen times as soon" {
  var weak = Cell.fresh(), strong = Cell.fresh()
  expect soak_until(edit weak, 8500, 0, it => it.is_sealed()) == 1429
  expect soak_until(edit strong, 17_000, 0, it => it.is_sealed()) == 86
}

test "a cavity only fills where crystals can grow" {
  var cell = Cell.cavity()
  expect cell.absorb(:calcite, 1000, 0, 0) == 0
  expect cell.absorb(:calcite, 1000, 0, 50) == 50
}

test "sediment takes nothing, so it never seals" (mineral: Mineral, dissolved: u16) {
  var cell = Cell.sediment()
  expect cell.absorb(mineral, dissolved, dissolved, 1000) == 0
}
