// The second stage: groundwater seeps past the buried specimen for sixty million years.
import shading { Vec2 }
import ./aquifer { Aquifer }
import ./bed { Bed }
import ./cell { Cell }
import ./grave { Loss, least_loss, most_loss }
import ./grid { Place, count }
import ./ground {
  Ground, has_decayed, is_rinsed, keeps_totals, leads_to, only_brings, only_swaps, stays_closed,
}
import ./mineral { Mineral }
import ./reach { Reach }
import ./specimen { Specimen }
import ./survey { Survey }

pub const last_tick = 3000
pub const ticks_per_million_years = 50

// A strength is a step of the slider. The ground itself only knows micrograms.
pub const strongest = 10
pub type Strength = Int where 0 <= it <= strongest
pub data Water { mineral: Mineral, strength: Strength }

// The slider's words and the advice both go by this.
pub fn Water.is_too_strong(self) -> Bool { @strength > strongest_gentle(@mineral) }

table strongest_gentle(mineral: Mineral) -> Strength {
  :calcite or :copper            => 3
  :silica or :iron or :manganese => 4
}

// The micrograms in a cell's water for each step of strength.
pub const dose = 2500

// About how long new water takes to reach the specimen.
const arrival_ticks = 150

// The flow is slow to work out, so that's done on just one tick in each round. Any tick would do,
// but another would change every fossil, so these two have to stay as they are.
const round_ticks = 10
const flow_tick = 4

// A spring is this many steps stronger than the water around it.
const spring_boost = 4
const spring_radius: F32 = 7

// `body` is the specimen's cells, and `losses` is how fast each cell of the grid decays.
// `groundwater` is the micrograms in a cell of the water around the specimen, which lags behind the
// choice. `history` has the water that began each million years. `rinses` tells the picture that
// the water has changed though no time has passed.
pub type Ages {
  pub readonly ground: Ground,
  pub readonly aquifer: Aquifer,
  pub readonly body: List<Place>,
  losses: List<Loss>,
  groundwater: Size = 0,
  pub readonly ticks: Int = 0,
  pub readonly rinses: Int = 0,
  pub readonly history: List<Water> = [],
  pub readonly survey: Survey,
  pub readonly reach: Reach,
}
  claim @losses.size == count and lists_specimen(@body, @ground.cells)
  // However bad the grave and the water are, nothing rots in the first ten million years.
  claim if @ticks < 10 * ticks_per_million_years {
    every it in @ground.cells { it.fabric != :rotted }
  }
  // And however good they are, tissue that hasn't been replaced never stops decaying.
  claim every it in @ground.cells {
    lost = cell.full_freshness - it.freshness
    if it.fabric == :fresh { @ticks * least_loss * 2 / 5 <= lost <= @ticks * most_loss }
  }
  // A visitor can pause on any tick and read the advice and the panel, so these are never out of
  // date.
  claim @reach.describes(@ground.cells)
  claim @survey.counts(@ground.cells)
  // The ground's rules hold across a whole tick, so it can't be swapped for another on the way.
  claim every method { leads_to((old self).ground, @ground) }
  claim every method { @losses == old @losses }
  // A closed crust stays closed, and the specimen never gains or loses any of any mineral.
  claim every method { stays_closed((old self).ground, @ground) }

// Each of the specimen's cells is in the list just once.
spec fn lists_specimen(body: [Place], cells: [Cell]) -> Bool {
  (every at in 0..count { body.has(at) == (cells[at].fabric != :sediment) })
    and every later in 0..body.size {
      every earlier in 0..later { body[earlier] < body[later] }
    }
}

pub fn Ages.new(buried: Specimen, bed: Bed) -> Ages {
  claim result.ticks == 0

  plots = List.filled_by(count, at => grave.plot(buried, bed, at))
  cells = plots.map(plot => plot.cell)
  var body = List<Place>()
  for at in 0..count {
    if cells[at].fabric != :sediment { body.push(at) }
  }

  aquifer = Aquifer(plots.map(plot => plot.medium), cells)
  (ground, losses) = (Ground(cells), plots.map(plot => plot.loss))
  (survey, reach) = (Survey.of(ground.cells), Reach.of(ground.cells))
  Ages { ground, aquifer, body, losses, survey, reach }
}

pub fn Ages.is_over(self) -> Bool { @ticks >= last_tick }

// The ground has been rinsed with this water, and all else is as it was, including the clock and
// the strength that has arrived so far.
pub spec fn has_rinsed(water: Water, before: Ages, after: Ages) -> Bool {
  is_rinsed(water.mineral, water.strength * dose, before.ground, after.ground)
    and only_swaps(water.mineral, before.ground, after.ground)
    and identical(after, Ages { ..before, ground: after.ground, rinses: before.rinses + 1 })
}

pub fn Ages.rinse(edit self, water: Water) {
  claim if old @is_over() { identical(self, old self) } else { has_rinsed(water, old self, self) }

  if @is_over() { return }
  @ground.rinse(water.mineral, water.strength * dose)
  @rinses += 1
}

// `spring` is where the visitor is letting in more of the water's mineral, if they are.
pub fn Ages.tick(edit self, water: Water, spring: Vec2? = none) {
  // Until the ages are over, every fresh cell gets just one turn to decay, even if it's sealed
  // away.
  claim if old @is_over() {
    identical(self, old self)
  } else {
    @ticks == old @ticks + 1 and every at in 0..count {
      has_decayed(old @ground.cells[at], @ground.cells[at], @losses[at])
    }
  }

  claim only_brings(water.mineral, old @ground, @ground)

  if @is_over() { return }
  if @ticks % ticks_per_million_years == 0 { @history.push(water) }
  @groundwater = (@groundwater * (arrival_ticks - 1) + water.strength * dose) / arrival_ticks
  if @ticks % round_ticks == flow_tick { @aquifer.update(@ground.cells) }

  @move_water(water, spring)
  race(edit @ground, @body, @losses, @groundwater)
  @ticks += 1
  (@survey, @reach) = (Survey.of(@ground.cells), Reach.of(@ground.cells))
}

// Gives each of the specimen's cells its turn.
fn race(edit ground: Ground, body: [Place], losses: [Loss], groundwater: Size) {
  proved require losses.size == count and lists_specimen(body, ground.cells)
  claim leads_to(old ground, ground) and keeps_totals(old ground, ground)
  claim every at in 0..count {
    has_decayed(old ground.cells[at], ground.cells[at], losses[at])
  }

  for done, at in body {
    // A cell changes on its own turn and on no other, and the list has it just once.
    invariant every k in 0..count {
      if body[..done].has(k) {
        has_decayed(old ground.cells[k], ground.cells[k], losses[k])
      } else {
        ground.cells[k] == old ground.cells[k]
      }
    }

    ground.react(at, losses[at], groundwater)
  }
}

// Water comes in on the left, and leaves on the right.
fn Ages.move_water(edit self, water: Water, spring: Vec2?) {
  claim @ground.cells == old @ground.cells and @ticks == old @ticks
  claim only_brings(water.mineral, old @ground, @ground)

  for y in 0..grid.height {
    invariant only_brings(water.mineral, old @ground, @ground)

    @top_up(water.mineral, grid.place(0, y), water.strength * dose)
  }

  if spring is some(source) { @open_spring(water, source) }
  for mineral in Mineral.all {
    invariant only_brings(water.mineral, old @ground, @ground)

    if @ground.stocks[Int(mineral)].brought > 0 { @ground.seep(mineral, @aquifer.outflows) }
  }

  for y in 0..grid.height {
    @ground.drain(grid.place(grid.width - 1, y), @aquifer.outlet(y))
  }
}

fn Ages.open_spring(edit self, water: Water, source: Vec2) {
  level = (water.strength + spring_boost) * dose
  for at in 0..count {
    if (grave.center(at) - source).length() < spring_radius { @top_up(water.mineral, at, level) }
  }
}

fn Ages.top_up(edit self, mineral: Mineral, at: Place, level: Size) {
  @ground.pour(mineral, at, max(level - @ground.stocks[Int(mineral)].dissolved[at], 0))
}
