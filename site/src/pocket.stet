// What it means for a pocket to be sealed. Only claims use this file.
// A pocket is any set of cells, of any shape, and is given as a Bool for each place in the grid.
import ./cell { Cell }
import ./grid { Place, count, width }

// Whether water could pass between these two cells, from outside the pocket to inside or back.
pub spec fn leaks(cells: [Cell], pocket: [Bool], a: Int, b: Int) -> Bool {
  pocket[a] != pocket[b] and cells[a].pores > 0 and cells[b].pores > 0
}

// A pocket is sealed if it's all inside the specimen, and there's a cell with no pores left on one
// side or the other of its whole border.
pub spec fn is_sealed(cells: [Cell], pocket: [Bool]) -> Bool {
  cells.size == count and pocket.size == count and every at in 0..count {
    (if pocket[at] { cells[at].fabric != :sediment })
      and (if at % width < width - 1 { not leaks(cells, pocket, at, at + 1) })
      and (if at < count - width { not leaks(cells, pocket, at, at + width) })
  }
}

// Water from outside can reach any cell that isn't in a sealed pocket.
pub spec fn is_reachable(cells: [Cell], at: Int) -> Bool {
  every pocket: List<Bool> {
    if is_sealed(cells, pocket) { pocket.get(at) == false }
  }
}

pub spec fn reaches_tissue(cells: [Cell]) -> Bool {
  any at in 0..cells.size { cells[at].fabric == :fresh and is_reachable(cells, at) }
}

// Whether the water can reach a cell of fresh tissue that's less fresh than this.
pub spec fn reaches_tissue_under(cells: [Cell], freshness: Int) -> Bool {
  any at in 0..cells.size {
    cells[at].fabric == :fresh and cells[at].freshness < freshness and is_reachable(cells, at)
  }
}

pub spec fn reaches_hollow(cells: [Cell]) -> Bool {
  any at in 0..cells.size { cells[at].hollow > 0 and is_reachable(cells, at) }
}

// The crust has closed when the whole specimen is one sealed pocket.
pub spec fn is_closed(cells: [Cell]) -> Bool { is_sealed(cells, whole_specimen(cells)) }

pub spec fn whole_specimen(cells: [Cell]) -> [Bool] { cells.map(cell => cell.fabric != :sediment) }

pub spec fn touches_sediment(cells: [Cell], at: Place) -> Bool {
  any side in 0..4 { cells[grid.neighbors(at)[side]].fabric == :sediment }
}

// How many of the specimen's cells lie beside the sediment, of those before the place `end`.
pub spec fn surface_count(cells: [Cell], end: Int) -> Int {
  range_list(0, end).count(at => is_on_surface(cells, at))
}

// How many of those have no pores left.
pub spec fn sealed_count(cells: [Cell], end: Int) -> Int {
  range_list(0, end).count(at => is_on_surface(cells, at) and cells[at].pores == 0)
}

spec fn is_on_surface(cells: [Cell], at: Int) -> Bool {
  cells.size == count
    and 0 <= at < count
    and cells[at].fabric != :sediment
    and touches_sediment(cells, at)
}

// Sediment never seals, so the crust has closed just when every cell beside it has.
pub proof fn closes_with_surface(cells: [Cell]) {
  require cells.size == count
  claim is_closed(cells) == every at in 0..count {
    if touches_sediment(cells, at) { cells[at].fabric == :sediment or cells[at].is_sealed() }
  }
}

// The sum of the amounts in a pocket's cells.
pub spec fn total(amounts: [Size], pocket: [Bool]) -> Int {
  range_list(0, count).sum(at => part(amounts, pocket, at))
}

spec fn part(amounts: [Size], pocket: [Bool], at: Int) -> Int {
  if pocket.get(at) == true { amounts.get(at) else 0 } else { 0 }
}

// Changing one amount changes the total of just those pockets that it's in.
pub proof fn one_changes(before: [Size], after: [Size], at: Int, pocket: [Bool]) {
  require before.size == count and after.size == count and 0 <= at < count
  require every other in 0..count { other == at or after[other] == before[other] }
  claim total(after, pocket) - total(before, pocket)
    == if pocket.get(at) == true { after[at] - before[at] } else { 0 }

  sum_differs_at(
    range_list(0, count),
    at,
    k => part(before, pocket, k),
    k => part(after, pocket, k),
  )
}

// The claims about sealed pockets would be empty if nothing counted as one. So this shows that any
// cell of the specimen does, once the four cells around it have no pores.
pub proof fn walled_cell_is_sealed(cells: [Cell], pocket: [Bool], inside: Int) {
  require cells.size == count and pocket.size == count and width <= inside < count - width
  require every at in 0..count { pocket[at] == (at == inside) }
  require cells[inside].fabric != :sediment
  require every step in [-1, 1, -width, width] { cells[inside + step].pores == 0 }
  claim is_sealed(cells, pocket)
}
