// The lake bed, where sand and clay pile up until they have filled the grid.
import shading { mix, sqrt }
import ./grid { Place, height, width }
import ./shapes { wobble }

pub table Sediment | title: Str {
  sand             | "Sand"
  clay             | "Clay"
}

// Sediment arrives in loads, and it takes this many to fill a cell.
pub const loads_per_cell = 8
pub const full_column = height * loads_per_cell

// `clay` is the share of a cell that's clay. `laid_at` is how deep the bed was, on average, when
// the cell was laid, so the lines along which it's equal are the bed's old surfaces.
pub data Layer { clay: F32, laid_at: F32 }

pub type Bed {
  pub readonly layers: List<Layer>,
  pub readonly columns: List<Size>,
  pub readonly loads: Size = 0,
} where layers.size == grid.count and columns.size == width

// An old bed of sand and clay, whose top is at about the row `top`.
pub fn Bed.new(top: F32) -> Bed {
  var bed = Bed {
    layers: List.filled(grid.count, Layer { clay: 0.0, laid_at: 0.0 }),
    columns: List.filled(width, 0),
  }

  depth = (F32(height) - top).to_int_clamped(0, height)
  for layer in 0..depth {
    sediment: Sediment = if 10 <= depth - layer < 15 or depth - layer > 24 { :clay } else { :sand }
    bed.flood(sediment, width * loads_per_cell, F32((depth - layer) / 5))
  }

  bed
}

pub fn Bed.is_full(self) -> Bool { @loads == width * full_column }

// The top of a column, in rows from the top of the grid.
pub fn Bed.surface(self, x: Int) -> F32 { F32(full_column - @columns[x]) / F32(loads_per_cell) }

// Pours a heap whose peak is at `peak`. Sand stands steeper than clay.
pub fn Bed.pour(edit self, sediment: Sediment, loads: Size, peak: F32) {
  slope: F32 = if sediment == :sand { 0.5 } else { 0.22 }
  @settle(
    sediment,
    loads,
    List.filled_by(width, x => sqrt((F32(x) + 0.5 - peak).powi(2) + 12) * slope),
  )
}

// Spreads a rolling layer over the whole bed. Each `flood` number leaves a different shape.
pub fn Bed.flood(edit self, sediment: Sediment, loads: Size, flood: F32) {
  dips = List.filled_by(
    width,
    x => wobble(F32(x) * 0.017, flood) * 8 + wobble(F32(x) * 0.07, flood) * 1.5,
  )
  @settle(sediment, loads, dips)
}

// Each load rolls to the column that's farthest short of the shape that `dips` describes.
fn Bed.settle(edit self, sediment: Sediment, loads: Size, dips: [F32]) {
  for _ in 0..loads {
    x = @lowest_column(dips) else return
    @drop(sediment, x)
  }
}

fn Bed.lowest_column(self, dips: [F32]) -> Int? {
  var lowest: Int? = none, lowest_level: F32 = 1e9
  for x, filled in @columns {
    level = F32(filled) / F32(loads_per_cell) + dips[x]
    if filled < full_column and level < lowest_level { (lowest, lowest_level) = (x, level) }
  }

  lowest
}

fn Bed.drop(edit self, sediment: Sediment, x: Int) {
  y = height - 1 - @columns[x] / loads_per_cell
  weight = 1 / F32(@columns[x] % loads_per_cell + 1)
  before = @layers[grid.place(x, y)]
  layer = Layer {
    clay: mix(before.clay, if sediment == :clay { 1 } else { 0 }, weight),
    laid_at: mix(before.laid_at, F32(@loads) / F32(width * loads_per_cell), weight),
  }

  // The picture blends neighboring cells, so the empty ones just above get the same look.
  for row in max(y - 2, 0)..=y { @layers[grid.place(x, row)] = layer }
  @columns[x] += 1
  @loads += 1
}

// How many cells' depth of clay there is over a place.
pub fn Bed.clay_above(self, at: Place) -> F32 {
  var depth: F32 = 0
  for y in 0..grid.row(at) { depth += @layers[grid.place(grid.column(at), y)].clay }
  depth
}
