// How the race is going: which cells have won it or lost it, and how much of the surface is sealed.
import ./cell { Cell, body_size, full_freshness }
import ./grid { Place, count }
import ./pocket { closes_with_surface, is_closed, sealed_count, surface_count, touches_sediment }

// A copy has its finest detail if the tissue was at least this fresh when it was done.
const crisp_freshness = full_freshness * 2 / 5

// Counts of cells. All that began as tissue is now `fresh`, `copied` or `rotted`, and the `crisp`
// copies have their finest detail. `surface` touch the sediment. `freshness` is the sum for all
// the fresh cells. The rest of the specimen began as `cavities`, and `hollow` is the room that's
// still unfilled in those and in rot, in micrograms.
pub data Survey {
  fresh: Size = 0,
  copied: Size = 0,
  rotted: Size = 0,
  crisp: Size = 0,
  surface: Size = 0,
  sealed: Size = 0,
  freshness: Size = 0,
  cavities: Size = 0,
  hollow: Size = 0,
}

// Only a copy counts as kept in stone, and it has its finest detail if it was done while the tissue
// was at least 40% fresh. The whole surface is sealed just when the crust has closed.
pub spec fn Survey.counts(self, cells: [Cell]) -> Bool {
  @fresh == cells.count(it => it.fabric == :fresh)
    and @copied == cells.count(it => it.fabric == :copied)
    and @rotted == cells.count(it => it.fabric == :rotted)
    and @crisp
      == cells.count(it => it.fabric == :copied and it.freshness * 100 >= full_freshness * 40)
    and @freshness == cells.sum(it => if it.fabric == :fresh { it.freshness } else { 0 })
    and @cavities == cells.count(it => it.fabric == :cavity)
    and @hollow == cells.sum(it => it.hollow)
    and @surface == surface_count(cells, count)
    and @sealed == sealed_count(cells, count)
    and 0 <= @sealed <= @surface
    and (@sealed == @surface) == is_closed(cells)
}

pub fn Survey.of(cells: [Cell]) -> Survey {
  require cells.size == count
  claim result.counts(cells)

  var survey = Survey {}
  for at, cell in cells {
    invariant survey.surface == surface_count(cells, at)
      and survey.sealed == sealed_count(cells, at)
    invariant (survey.sealed == survey.surface) == every k in 0..at {
      if touches_sediment(cells, k) { cells[k].fabric == :sediment or cells[k].is_sealed() }
    }

    match cell.fabric {
      :fresh =>
        (survey.fresh, survey.freshness) = (survey.fresh + 1, survey.freshness + cell.freshness)
      :copied => survey.copied += 1
      :rotted => survey.rotted += 1
      :cavity => survey.cavities += 1
      :sediment => {}
    }

    if cell.hollow > 0 { survey.hollow += cell.hollow }
    if cell.fabric == :copied and cell.freshness >= crisp_freshness { survey.crisp += 1 }
    if not is_surface(cells, at) { continue }
    survey.surface += 1
    if cell.is_sealed() { survey.sealed += 1 }
  }

  proof closes_with_surface(cells)
  survey
}

// The share of the tissue that this many cells are. It's rounded down, so 100 means all of it.
pub fn Survey.percent(self, cells: Int) -> Int {
  claim is_percent(result, cells, @fresh + @copied + @rotted)

  cells * 100 / max(@fresh + @copied + @rotted, 1)
}

pub fn Survey.percent_sealed(self) -> Int {
  claim is_percent(result, @sealed, @surface)

  @sealed * 100 / max(@surface, 1)
}

// How fresh the tissue that's left is, on average.
pub fn Survey.percent_fresh(self) -> Int {
  claim is_percent(result, @freshness, @fresh * full_freshness)

  @freshness * 100 / max(@fresh * full_freshness, 1)
}

// The share of the whole specimen that's unfilled cavity or unfilled rot. Pores don't count.
pub fn Survey.percent_hollow(self) -> Int {
  claim is_percent(result, @hollow, (@fresh + @copied + @rotted + @cavities) * body_size)

  @hollow * 100 / max((@fresh + @copied + @rotted + @cavities) * body_size, 1)
}

// A figure never flatters, and is less than one point short.
pub spec fn is_percent(figure: Int, part: Int, whole: Int) -> Bool {
  if part >= 0 and whole > 0 { figure * whole <= part * 100 < (figure + 1) * whole }
}

pub fn is_surface(cells: [Cell], at: Place) -> Bool {
  cells[at].fabric != :sediment and grid.neighbors(at).any(next => cells[next].fabric == :sediment)
}
