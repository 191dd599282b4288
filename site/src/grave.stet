// Turns a specimen and the bed that covers it into cells, when the burial is over.
import shading { Vec2, exp, mix, smoothstep, vec2 }
import ./aquifer { Medium }
import ./bed { Bed }
import ./cell { Cell }
import ./grid { Place }
import ./shapes { clouds, wobble }
import ./specimen { Anatomy, Specimen }

// How much freshness tissue loses in a tick, unless its water protects it.
pub const least_loss = 400
pub const most_loss = 2000
pub type Loss = Int where least_loss <= it <= most_loss

// `loss` only matters if the cell has tissue.
pub data Plot { cell: Cell, medium: Medium, loss: Loss = least_loss }

// How many ticks tissue lasts under bare sand, and under a deep lid of clay that keeps the air out.
const life_under_sand: F32 = 850
const life_under_clay: F32 = 1750

// The middle of a cell, in the grid.
pub fn center(at: Place) -> Vec2 { vec2(F32(grid.column(at)) + 0.5, F32(grid.row(at)) + 0.5) }

pub fn plot(buried: Specimen, bed: Bed, at: Place) -> Plot {
  anatomy = buried.anatomy(center(at) - specimen.middle)

  // The tissue's cells reach a little past its true edges, so that thin walls have no gaps.
  if anatomy.outline > 0.3 { return sediment(bed, at) }
  if anatomy.cavity < -0.3 {
    return Plot { cell: Cell.cavity(), medium: Medium { permeability: 0.3, spreading: 0.15 } }
  }

  tissue(anatomy, bed, at)
}

// Some layers of sand are coarser than others, so the water comes in tongues.
fn sediment(bed: Bed, at: Place) -> Plot {
  layer = bed.layers[at]
  sand = 0.55 + wobble(layer.laid_at * 0.3, 2) * 0.9
  permeability = F64(sand * exp(layer.clay * -2.5))
  Plot { cell: Cell.sediment(), medium: Medium { permeability, spreading: 0.08 } }
}

// Rot takes hold in some patches sooner than in others.
fn tissue(anatomy: Anatomy, bed: Bed, at: Place) -> Plot {
  lid = smoothstep(0.0, 16.0, bed.clay_above(at))
  life = mix(life_under_sand, life_under_clay, lid) * (0.6 + clouds(center(at) * 0.13) * 0.8)
  Plot {
    cell: Cell.fresh(),
    medium: Medium {
      permeability: F64(anatomy.openness) * 0.4,
      spreading: F64(anatomy.openness) * 0.16,
    },
    loss: (F32(cell.full_freshness) / life).to_int_clamped(least_loss, most_loss),
  }
}
