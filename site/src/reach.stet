// How far into the specimen water from outside can get.
import ./cell { Cell, Freshness }
import ./grid { Place, count }
import ./pocket {
  is_closed, is_reachable, is_sealed, reaches_hollow, reaches_tissue, reaches_tissue_under,
  touches_sediment,
}
import ./survey { is_surface }

// The first of these that the water can get to: fresh tissue, a hollow that isn't full, or just
// solid stone. Once the crust has closed, it's nothing. `least_fresh` is of the cell that has the
// least freshness left, out of those that it can get to.
pub type Reach = tissue(least_fresh: Freshness) | hollow | stone | nothing

pub spec fn Reach.describes(self, cells: [Cell]) -> Bool {
  (self == :nothing) == is_closed(cells)
    and (self is :tissue(_)) == reaches_tissue(cells)
    and (self == :hollow) == (reaches_hollow(cells) and not reaches_tissue(cells))
    and if self is :tissue(least) {
      reaches_tissue_under(cells, least + 1) and not reaches_tissue_under(cells, least)
    }
}

pub fn Reach.of(cells: [Cell]) -> Reach {
  require cells.size == count
  claim result.describes(cells)

  is_cut_off = cut_off(cells)
  if least_fresh(cells, is_cut_off) is some(least) { return :tissue(least) }

  var best = Reach.nothing
  for at in 0..count {
    invariant best is not :tissue(_)
    invariant (best == :hollow) == any k in 0..at { not is_cut_off[k] and cells[k].hollow > 0 }
    invariant (best == :nothing)
      == every k in 0..at { is_cut_off[k] or cells[k].fabric == :sediment }

    if is_cut_off[at] or cells[at].fabric == :sediment { continue }
    if best != :hollow {
      best = if cells[at].hollow > 0 { :hollow } else { :stone }
    }
  }

  best
}

// The least freshness of any tissue that isn't cut off, if there is any.
fn least_fresh(cells: [Cell], is_cut_off: [Bool]) -> Freshness? {
  var least: Freshness? = none
  for at, cell in cells {
    invariant every k in 0..at {
      if cells[k].fabric == :fresh and not is_cut_off[k] {
        least is some(it) and it <= cells[k].freshness
      }
    }

    invariant if least is some(it) {
      any k in 0..at {
        cells[k].fabric == :fresh and not is_cut_off[k] and cells[k].freshness == it
      }
    }

    if cell.fabric != :fresh or is_cut_off[at] { continue }
    least = min(cell.freshness, least else cell.freshness)
  }

  least
}

// Which cells water can't get to from the sediment, through cells that aren't sealed.
pub fn cut_off(cells: [Cell]) -> List<Bool> {
  require cells.size == count
  claim is_sealed(cells, result)
  claim every at in 0..count { result[at] or is_reachable(cells, at) }

  // It gets in by the open parts of the surface, and spreads from there.
  var dry = cells.map(cell => cell.fabric != :sediment), frontier = List<Place>()
  for at in 0..count {
    invariant is_sound(cells, dry, frontier)
    invariant every k in 0..count { dry[k] or frontier.has(k) or cells[k].fabric == :sediment }
    invariant every k in 0..at {
      if dry[k] and touches_sediment(cells, k) { cells[k].is_sealed() }
    }

    if not dry[at] or cells[at].is_sealed() or not is_surface(cells, at) { continue }
    dry[at] = false
    frontier.push(at)
  }

  // The sediment needs no search, since any of the specimen that's beside it is on the surface.
  prove every at in 0..count {
    if cells[at].fabric == :sediment { has_spread(cells, dry, grid.neighbors(at)) }
  }

  while frontier.pop() is some(at) {
    invariant is_sound(cells, dry, frontier)
    invariant every k in 0..count {
      dry[k] or frontier.has(k) or has_spread(cells, dry, grid.neighbors(k))
    }

    around = grid.neighbors(at)
    for side, next in around {
      invariant is_sound(cells, dry, frontier) and not dry[at]
      invariant every k in 0..count {
        k == at or dry[k] or frontier.has(k) or has_spread(cells, dry, grid.neighbors(k))
      }

      invariant has_spread(cells, dry, around[..side])

      if not dry[next] or cells[next].is_sealed() { continue }
      dry[next] = false
      frontier.push(next)
    }
  }

  dry
}

// All of the sediment is wet, and so far the water has only been let into cells that it can reach.
spec fn is_sound(cells: [Cell], dry: [Bool], frontier: [Place]) -> Bool {
  dry.size == count and (every at in frontier { not dry[at] }) and every at in 0..count {
    if dry[at] {
      cells[at].fabric != :sediment
    } else {
      cells[at].pores > 0 and is_reachable(cells, at)
    }
  }
}

// The water has been let into each of these places that's open.
spec fn has_spread(cells: [Cell], dry: [Bool], places: [Place]) -> Bool {
  every at in places { not dry[at] or cells[at].is_sealed() }
}
