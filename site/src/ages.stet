// The second stage: groundwater seeps past the buried specimen for sixty million years.
import shading { Vec2 }
import ./aquifer { Aquifer }
import ./bed { Bed }
import ./grave
import ./grid { Place, count }
import ./ground { Account, Ground, leads_to, stays_closed }
import ./mineral { Mineral }
import ./reach { Reach }
import ./specimen { Specimen }
import ./survey { Survey }

pub const last_tick = 3000
pub const ticks_per_million_years = 50

pub const strongest = 10
pub type Strength = Int where 0 <= it <= strongest
pub data Water { mineral: Mineral, strength: Strength }

// The micrograms in a cell's water for each step of strength.
pub const dose = 2500

// About how long new water takes to reach the specimen.
const arrival_ticks = 150

// Two slow jobs, the flow and the survey, are each done once in this many ticks, and take turns.
const round_ticks = 10

// A spring is this many steps stronger than the water around it.
const spring_boost = 4
const spring_radius: F32 = 7

// `body` is the specimen's cells, and `losses` is how fast each cell of the grid decays.
// `groundwater` is the strength of the water around the specimen, which lags behind the choice.
// `history` has the water that began each million years. `survey` and `ledger` are a few
// ticks old.
pub type Ages {
  pub readonly ground: Ground,
  pub readonly aquifer: Aquifer,
  pub readonly body: List<Place>,
  losses: List<Size>,
  groundwater: Size = 0,
  pub readonly ticks: Int = 0,
  pub readonly history: List<Water> = [],
  pub readonly survey: Survey = Survey {},
  pub readonly ledger: List<Account> = [],
  pub readonly reach: Reach,
}
  // A visitor can pause on any tick and read the advice, so this is never out of date.
  claim @reach.describes(@ground.cells)
  // The ground's rules hold across a whole tick, so it can't be swapped for another on the way.
  claim every method { leads_to((old self).ground, @ground) }
  // A closed crust stays closed, and the specimen never gains or loses any of any mineral.
  claim every method { stays_closed((old self).ground, @ground) }

pub fn Ages.new(buried: Specimen, bed: Bed) -> Ages {
  plots = List.filled_by(count, at => grave.plot(buried, bed, at))
  cells = plots.map(plot => plot.cell)
  var body = List<Place>()
  for at in 0..count {
    if cells[at].fabric != :sediment { body.push(at) }
  }

  aquifer = Aquifer(plots.map(plot => plot.medium), cells)
  (ground, losses) = (Ground(cells), plots.map(plot => plot.loss))
  var ages = Ages { reach: Reach.of(ground.cells), ground, aquifer, body, losses }
  ages.take_survey()
  ages
}

pub fn Ages.is_over(self) -> Bool { @ticks >= last_tick }

// `spring` is where the visitor is letting in more of the water's mineral, if they are.
pub fn Ages.tick(edit self, water: Water, spring: Vec2? = none) {
  if @is_over() { return }
  if @ticks % ticks_per_million_years == 0 { @history.push(water) }
  @ticks += 1
  @groundwater = (@groundwater * (arrival_ticks - 1) + water.strength * dose) / arrival_ticks
  if @ticks % round_ticks == round_ticks / 2 { @aquifer.update(@ground.cells) }

  @move_water(water, spring)
  for at in @body { @ground.react(at, @losses[at], @groundwater) }
  @reach = Reach.of(@ground.cells)
  if @ticks % round_ticks == 0 { @take_survey() }

  // The panel has to say that it's all sealed as soon as the advice does.
  if @reach == :nothing { @survey.sealed = @survey.surface }
}

pub fn Ages.take_survey(edit self) {
  @survey = Survey.of(@ground.cells)
  @ledger = Mineral.all.map(mineral => @ground.account(mineral))
}

// Water comes in on the left, and leaves on the right.
fn Ages.move_water(edit self, water: Water, spring: Vec2?) {
  for y in 0..grid.height {
    @top_up(water.mineral, grid.place(0, y), water.strength * dose)
  }

  if spring is some(source) { @open_spring(water, source) }
  for mineral in Mineral.all {
    if @ground.stocks[Int(mineral)].supplied > 0 { @ground.seep(mineral, @aquifer.outflows) }
  }

  for y in 0..grid.height {
    @ground.drain(grid.place(grid.width - 1, y), @aquifer.outlet(y))
  }
}

fn Ages.open_spring(edit self, water: Water, source: Vec2) {
  level = (water.strength + spring_boost) * dose
  for at in 0..count {
    if (grave.center(at) - source).length() < spring_radius { @top_up(water.mineral, at, level) }
  }
}

fn Ages.top_up(edit self, mineral: Mineral, at: Place, level: Size) {
  @ground.pour(mineral, at, max(level - @ground.stocks[Int(mineral)].dissolved[at], 0))
}
