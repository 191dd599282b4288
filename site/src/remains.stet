// The state of the specimen's cells, on the GPU, for shaders to read at any place.
import shading { Rgba, Vec2, rgba, transparent }
import ./ages { Ages }
import ./cell { Cell, body_size, full_freshness, pore_size }
import ./field { Field }
import ./grid { Place }
import ./hollows
import ./mineral { Mineral }
import ./survey

// Most of these numbers only mean something for some kinds of cell. So the first channel of each
// field is 1.0 for those cells and 0.0 for others, and dividing by it averages over just them.
// `minerals` has no such channel, and the fifth mineral is in the last of `rind`.
pub type Remains { tissue: Field, hollows: Field, rind: Field, minerals: Field }

pub fn Remains.new() -> Remains {
  Remains { tissue: Field(), hollows: Field(), rind: Field(), minerals: Field() }
}

// A specimen that nothing has happened to yet.
pub fn Remains.show_fresh(self) {
  @tissue.write(_ => rgba(1, 0, 0, 1))
  for field in [@hollows, @rind, @minerals] { field.write(_ => transparent) }
}

pub fn Remains.show(self, past: Ages) {
  cells = past.ground.cells
  depths = hollows.depths(cells)
  @tissue.write(at => tissue_of(cells[at]))
  @hollows.write(at => {
    if not hollows.is_hollow(cells[at]) { return transparent }
    rgba(1, 1 - F32(cells[at].hollow) / body_size, depths[at], 0)
  })

  @rind.write(at => {
    if cells[at].fabric == :sediment { return transparent }
    is_rind = survey.is_surface(cells, at)
    crust = F32(cells[at].crust) / pore_size
    rgba(if is_rind { 1 } else { 0 }, crust, 0, deposit(past, :manganese, at))
  })

  @minerals.write(at => {
    if cells[at].fabric == :sediment { return transparent }
    (silica, calcite) = (deposit(past, :silica, at), deposit(past, :calcite, at))
    rgba(silica, calcite, deposit(past, :iron, at), deposit(past, :copper, at))
  })
}

// Tissue that's only partly replaced can still rot, so it mustn't be drawn as a copy in stone.
fn tissue_of(it: Cell) -> Rgba {
  claim result.g == if it.replica == body_size { 1 } else { 0 }
  claim result.b == if it.fabric == :rotted { 1 } else { 0 }

  freshness = F32(it.freshness) / full_freshness
  match it.fabric {
    :sediment | :cavity => transparent
    :fresh => rgba(1, 0, 0, freshness)
    :copied => rgba(1, 1, 0, freshness)
    :rotted => rgba(1, 0, 1, 0)
  }
}

fn deposit(past: Ages, mineral: Mineral, at: Place) -> F32 {
  F32(past.ground.stocks[Int(mineral)].deposited[at]) / body_size
}

// `rotted` is the share of the tissue's cells nearby that have rotted, and `copied` is the share of
// the rest that are copies. A copy keeps the freshness that it had when it was done.
pub data Tissue { copied: F32, rotted: F32, freshness: F32 }

pub fn Remains.tissue_at(self, at: Vec2) -> Tissue {
  sum = @tissue.smooth(at)
  (all, whole) = (sum.r + 1e-4, sum.r - sum.b + 1e-4)
  Tissue { copied: sum.g / whole, rotted: sum.b / all, freshness: sum.a / whole }
}

// How much of a hollow has filled with stone here, and how many cells it is to the hollow's wall.
pub data Hollow { filled: F32, depth: F32 }

// A crack or a chamber that's too small to have a cell of its own is as full as `otherwise`.
pub fn Remains.hollow_at(self, at: Vec2, otherwise: F32) -> Hollow {
  sum = @hollows.smooth(at)
  Hollow { filled: (sum.g + otherwise * 0.002) / (sum.r + 0.002), depth: sum.b }
}

// How far the nearest part of the surface has crusted over, from 0.0 to 1.0.
pub fn Remains.crust_at(self, at: Vec2) -> F32 {
  sum = @rind.smooth(at)
  sum.g / (sum.r + 1e-4)
}

// How much of each mineral is deposited here, in the order of `Mineral.all`.
pub fn Remains.minerals_at(self, at: Vec2) -> [F32; 5] {
  first = @minerals.smooth(at)
  [first.r, first.g, first.b, first.a, @rind.smooth(at).a]
}
