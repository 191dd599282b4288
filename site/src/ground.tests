const middle = grid.place(10, 10)
const spreading = Outflow { left: 200, right: 200, up: 200, down: 200 }

// A square of fresh tissue, five cells on a side, with a cavity in its middle.
fn small_specimen() -> Ground {
  var cells = List.filled(count, Cell.sediment())
  for at in square(2) { cells[at] = Cell.fresh() }
  cells[middle] = Cell.cavity()
  Ground(cells)
}

fn square(reach: Int) -> List<Place> {
  side = reach * 2 + 1
  List.filled_by(side * side, k => grid.place(10 - reach + k % side, 10 - reach + k / side))
}

// Tops up the water all around the specimen to `level` micrograms in each cell, for some ticks.
fn bathe(edit ground: Ground, mineral: Mineral, level: Size, ticks: Int, loss: Size = 0) {
  outflows = List.filled(count, spreading)
  for _ in 0..ticks {
    for at in square(3) {
      ground.pour(mineral, at, max(level - ground.stocks[Int(mineral)].dissolved[at], 0))
    }

    ground.seep(mineral, outflows)
    for at in square(2) { ground.react(at, loss, level) }
  }
}

test "gentle water copies every cell, and then fills the cavity" {
  var ground = small_specimen()
  bathe(edit ground, :iron, 20_000, 100, loss: 5000)
  expect square(2).count(at => ground.cells[at].fabric == :copied) == 24
  expect ground.cells[middle].filling == cell.body_size
}

test "once brine has sealed the outside, later water never reaches the middle" {
  var ground = small_specimen()
  bathe(edit ground, :calcite, 3_000_000, 3)
  bathe(edit ground, :silica, 20_000, 60, loss: 20_000)
  expect ground.cells[middle - 2].is_sealed() and ground.cells[middle - 2].fabric == :copied
  expect square(1).all(at => ground.stocks[0].dissolved[at] + ground.stocks[0].deposited[at] == 0)
  expect ground.account(:silica).brought > 0
}

test "copper in the water slows decay, and iron doesn't" {
  var with_copper = small_specimen(), with_iron = small_specimen()
  bathe(edit with_copper, :copper, 30_000, 10, loss: 1000)
  bathe(edit with_iron, :iron, 30_000, 10, loss: 1000)
  expect with_copper.cells[middle - 2].freshness == cell.full_freshness - 4000
  expect with_iron.cells[middle - 2].freshness == cell.full_freshness - 10_000
}

test "nothing can be poured straight into the specimen" {
  var ground = small_specimen()
  ground.pour(:iron, middle, 500)
  ground.pour(:iron, 0, 800)
  ground.drain(0, 250)
  expect ground.account(:iron)
    == Account { brought: 800, dissolved: 600, deposited: 0, carried_away: 200 }
  expect ground.account(:copper).brought == 0
}

// What's left in a cell's water, of silica, iron and copper, after a rinse with copper.
fn after_rinse(silica: Size, iron: Size, copper: Size, level: Size) -> List<Size> {
  var ground = small_specimen()
  for (mineral, amount) in [
    (Mineral.silica, silica),
    (Mineral.iron, iron),
    (Mineral.copper, copper),
  ] {
    ground.pour(mineral, 0, amount)
  }

  ground.rinse(:copper, level)
  [Mineral.silica, :iron, :copper].map(it => ground.stocks[Int(it)].dissolved[0])
}

test after_rinse {
  0, 0, 0, 500       => [0, 0, 0]
  100, 200, 0, 500   => [0, 0, 300]
  100, 200, 150, 500 => [0, 0, 450]
  100, 200, 350, 500 => [0, 0, 500]
  100, 200, 900, 500 => [0, 0, 900]
  100, 200, 150, 0   => [0, 0, 150]
}

test "a rinse goes cell by cell, and the books have it as carried away and brought" {
  var ground = small_specimen()
  ground.pour(:iron, 0, 900)
  ground.pour(:iron, 1, 100)
  ground.rinse(:copper, 500)
  expect ground.stocks[Int(Mineral.copper)].dissolved[..3] == [500, 100, 0]
  expect [ground.account(:iron), ground.account(:copper)] == [
    Account { brought: 1000, dissolved: 0, deposited: 0, carried_away: 1000 },
    Account { brought: 600, dissolved: 600, deposited: 0, carried_away: 0 },
  ]
}

test "a rinse reaches the middle of the specimen, unless brine has sealed that in" (
  has_crust: Bool,
) {
  var ground = small_specimen()
  bathe(edit ground, :iron, 20_000, 10)
  if has_crust { bathe(edit ground, :calcite, 3_000_000, 3) }
  before = copy ground
  ground.rinse(:copper, 20_000)

  (iron, copper) = (Int(Mineral.iron), Int(Mineral.copper))
  expect ground.cells == before.cells and ground.account(:copper).brought > 0
  for at in square(1) {
    had = before.stocks[iron].dissolved[at]
    expect had > 0 and not ground.cells[at].is_sealed()
    expect (ground.stocks[iron].dissolved[at], ground.stocks[copper].dissolved[at])
      == if has_crust { (had, 0) } else { (0, had) }
  }
}
