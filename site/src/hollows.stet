// How deep each cell lies inside a hollow. Crystals grow inward from the walls, so an agate's bands
// follow the lines along which this is equal.
import ./cell { Cell }
import ./grid { count, width }

const diagonal: F32 = 1.414

// Whether whatever stone is in this cell grew in an empty space, and so has no texture.
pub fn is_hollow(it: Cell) -> Bool { it.fabric is :cavity | :rotted }

// Each cell's distance from the nearest one that isn't hollow. One sweep down the grid and one back
// up carry it from neighbor to neighbor.
pub fn depths(cells: [Cell]) -> List<F32> {
  var found = cells.map(it => if is_hollow(it) { F32(width) } else { 0 })
  inner = (width + 1, count - width - 1)
  for at in inner.0..inner.1 { relax(edit found, at, -1) }
  for at in reverse inner.0..inner.1 { relax(edit found, at, 1) }
  found
}

// Looks at the four neighbors that the sweep has already passed, which are on the side `behind`.
fn relax(edit found: List<F32>, at: Int, behind: Int) {
  if found[at] == 0 { return }
  row = at + behind * width
  straight = min(found[at + behind], found[row]) + 1
  found[at] = min(found[at], min(straight, min(found[row - 1], found[row + 1]) + diagonal))
}

test "depth rises from a hollow's walls to its middle" {
  var cells = List.filled(count, Cell.sediment())
  for k in 0..49 { cells[grid.place(10 + k % 7, 10 + k / 7)] = Cell.cavity() }
  row = grid.place(9, 13)
  expect depths(cells)[row..row + 9] == [0.0, 1.0, 2.0, 3.0, 4.0, 3.0, 2.0, 1.0, 0.0]
}
