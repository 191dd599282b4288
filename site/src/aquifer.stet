// How groundwater finds its way from the left of the grid to the right. This only proposes where
// the minerals should go. The Ground moves them, so a slip here can't break its rules.
import shading { Vec2, vec2 }
import ./cell { Cell }
import ./grid { Place, count, height, width }
import ./mineral { Rate }
import ./stock { Outflow }

// How easily water flows through a cell while its pores are open, where sand is about 1.0, and the
// share of its mineral that spreads to each neighbor in a tick even if the water is still.
pub data Medium { permeability: F64, spreading: F64 }

// The speed of water in open sand, and the most that it may have anywhere, in cells per tick.
const usual_speed = 0.45
const top_speed = 0.6

// `head` is the water's pressure. `east` and `south` say how easily it passes from each cell to
// the next one that way.
pub type Aquifer {
  media: List<Medium>,
  head: List<F64>,
  east: List<F64>,
  south: List<F64>,
  pub readonly outflows: List<Outflow>,
}

pub fn Aquifer.new(take media: List<Medium>, cells: [Cell]) -> Aquifer {
  var aquifer = Aquifer {
    media,
    head: List.filled_by(count, at => F64(width - grid.column(at))),
    east: List.filled(count, 0.0),
    south: List.filled(count, 0.0),
    outflows: List.filled(count, Outflow {}),
  }

  for _ in 0..5 { aquifer.update(cells, sweeps: 40) }
  aquifer
}

// Follows the pores as they close. That's slow, so a few sweeps keep the pressure up to date.
pub fn Aquifer.update(edit self, cells: [Cell], sweeps: Int = 4) {
  openings = cells.map(opening)
  @connect(openings)
  for _ in 0..sweeps { @relax() }
  @find_outflows(openings)
}

// The last pores to close are the widest, so a cell leaks a good deal until it's quite sealed.
fn opening(it: Cell) -> F64 {
  if it.is_sealed() { 0.0 } else { 0.35 + 0.65 * F64(it.pores) / F64(cell.pore_size) }
}

// The water's speed through a cell, in cells per tick.
pub fn Aquifer.velocity(self, at: Place) -> Vec2 {
  across = if grid.column(at) < width - 1 { at } else { at - 1 }
  vec2(F32(@flow_east(across)), F32(@flow_south(at)))
}

// The share of the mineral in a row's last cell that flows out of the grid in a tick.
pub fn Aquifer.outlet(self, y: Int) -> Rate { to_rate(@flow_east(grid.place(width - 2, y))) }

fn Aquifer.connect(edit self, openings: [F64]) {
  ease = List.filled_by(count, at => @media[at].permeability * openings[at])
  for at in 0..count {
    if grid.column(at) < width - 1 { @east[at] = @passage(ease, at, at + 1) }
    if at < count - width { @south[at] = @passage(ease, at, at + width) }
  }
}

// A narrow gap chokes at the top speed, so the water backs up and finds other ways around.
fn Aquifer.passage(self, ease: [F64], a: Place, b: Place) -> F64 {
  push = (@head[a] - @head[b]).abs() * usual_speed
  min(in_series(ease[a], ease[b]), top_speed / (push + 1e-9))
}

// Water that has to pass through two cells is held up most by the tighter one.
fn in_series(a: F64, b: F64) -> F64 { 2.0 * a * b / (a + b + 1e-9) }

// Overshooting the balance at each cell makes the whole grid reach it much sooner.
const overshoot = 1.95

// Moves each cell's pressure toward the one at which as much water leaves it as enters. The first
// and last columns keep theirs, which is what drives the flow.
fn Aquifer.relax(edit self) {
  for y in 0..height {
    for x in 1..width - 1 {
      at = grid.place(x, y)
      above = if y > 0 { at - width } else { at }
      below = if y < height - 1 { at + width } else { at }
      north = if y > 0 { @south[above] } else { 0.0 }
      ease = @east[at - 1] + @east[at] + north + @south[at]
      if ease == 0.0 { continue }

      pull = @east[at - 1] * @head[at - 1]
        + @east[at] * @head[at + 1]
        + north * @head[above]
        + @south[at] * @head[below]
      @head[at] += (pull / ease - @head[at]) * overshoot
    }
  }
}

fn Aquifer.flow_east(self, at: Place) -> F64 {
  if at == count - 1 { 0.0 } else { @east[at] * (@head[at] - @head[at + 1]) * usual_speed }
}

fn Aquifer.flow_south(self, at: Place) -> F64 {
  if at >= count - width { 0.0 } else { @south[at] * (@head[at] - @head[at + width]) * usual_speed }
}

// Mineral spreads both ways across each side, and is also carried whichever way the water goes.
fn Aquifer.find_outflows(edit self, openings: [F64]) {
  spreading = List.filled_by(count, at => @media[at].spreading * openings[at])
  for at in 0..count {
    if grid.column(at) < width - 1 {
      (both_ways, flow) = (in_series(spreading[at], spreading[at + 1]), @flow_east(at))
      @outflows[at].right = to_rate(both_ways + max(flow, 0.0))
      @outflows[at + 1].left = to_rate(both_ways + max(-flow, 0.0))
    }

    if at < count - width {
      (both_ways, flow) = (in_series(spreading[at], spreading[at + width]), @flow_south(at))
      @outflows[at].down = to_rate(both_ways + max(flow, 0.0))
      @outflows[at + width].up = to_rate(both_ways + max(-flow, 0.0))
    }
  }
}

fn to_rate(share: F64) -> Rate { (share * 1000.0 + 0.5).to_int_clamped(0, 1000) }
