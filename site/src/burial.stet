// The first stage: the visitor pours sand and clay over the specimen, or sends floods of them.
import ./bed { Bed, Sediment }
import ./grid
import ./specimen { Specimen }

const loads_per_step = 110

// A flood leaves a layer that's this many cells deep, on average.
const flood_depth = 14

data Flood { sediment: Sediment, loads_left: Int }

// `poured_at` is the place across the grid where the visitor is pouring, if they are.
pub type Burial {
  pub readonly bed: Bed,
  pub readonly poured_at: F32? = none,
  floods: List<Flood> = [],
  floods_done: Int,
  first_loads: Int,
}

// Each `seed` gives its floods different shapes.
pub fn Burial.new(buried: Specimen, seed: Int) -> Burial {
  old_bed = Bed(specimen.middle.y + buried.rests_at)
  Burial { first_loads: old_bed.loads, bed: old_bed, floods_done: seed * 10 }
}

// How much of the lake has been filled in.
pub fn Burial.percent(self) -> Int {
  (@bed.loads - @first_loads) * 100 / (grid.width * bed.full_column - @first_loads)
}

// Floods wait their turn.
pub fn Burial.send_flood(edit self, sediment: Sediment) {
  @floods.push(Flood { sediment, loads_left: flood_depth * grid.width * bed.loads_per_cell })
}

// What the flood that's under way is carrying.
pub fn Burial.flooding(self) -> Sediment? { @floods.first()?.sediment }

pub fn Burial.step(edit self, sediment: Sediment, poured_at: F32?) {
  @poured_at = poured_at
  if poured_at is some(x) { @bed.pour(sediment, loads_per_step, x) }
  if @floods.is_empty() { return }

  edit flood = @floods[0]
  loads = min(flood.loads_left, loads_per_step * 2)
  @bed.flood(flood.sediment, loads, F32(@floods_done))
  flood.loads_left -= loads
  if flood.loads_left == 0 {
    _ = @floods.remove(0)
    @floods_done += 1
  }
}
