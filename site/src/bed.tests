import shading { abs }

const layer_loads = width * loads_per_cell

test "a new bed comes up to about the row that's asked for" {
  bed = Bed(70.0)
  expect bed.loads == 26 * layer_loads
  for x in 0..width { expect abs(bed.surface(x) - 70) < 5 }
}

test "poured sand heaps up under the pointer, and stands steeper than clay" {
  var sand = Bed(70.0), clay = Bed(70.0)
  sand.pour(:sand, 4000, 40.0)
  clay.pour(:clay, 4000, 40.0)
  expect sand.surface(40) < clay.surface(40) - 3 and clay.surface(40) < 62
  expect sand.surface(120) == Bed(70.0).surface(120)
}

test "pouring in one place fills the whole grid in the end, and then adds nothing" {
  var bed = Bed(70.0)
  bed.pour(:sand, 70 * layer_loads - 1, 0.0)
  expect not bed.is_full()
  bed.pour(:clay, 500, 0.0)
  expect bed.is_full() and bed.columns.all(filled => filled == full_column)
}

test "layers lie in the order that they came" {
  var bed = Bed(70.0)
  bed.flood(:sand, 30 * layer_loads, 1.0)
  bed.flood(:clay, 12 * layer_loads, 1.0)
  bed.flood(:sand, 28 * layer_loads, 1.0)
  expect [10, 34, 55].map(y => bed.layers[grid.place(72, y)].clay) == [0.0, 1.0, 0.0]
  expect abs(bed.clay_above(grid.place(72, 55)) - 12) < 0.3
  expect bed.clay_above(grid.place(72, 10)) == 0
}
