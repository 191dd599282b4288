// Runs the exhibit while nobody else is, by giving the same orders that a visitor could.
import random
import ./ages { Ages, Water }
import ./bed
import ./exhibit { Exhibit, Order, Stage, steps_per_second }
import ./grid
import ./mineral { Mineral }

// How long it leaves a new specimen, and a finished one, to be looked at.
const seconds_before_burying = 6
const seconds_on_show = 20

const million_years_per_water = 5

// `waited` counts the steps since the exhibit reached this visit's stage.
pub type Nature { seen: (Int, Stage)? = none, waited: Int = 0 }

pub fn Nature.new() -> Nature { Nature {} }

// Call this once for each step.
pub fn Nature.orders(edit self, shown: Exhibit) -> List<Order> {
  claim every order in result { order is not :take_on(_) | :start_over | :rinse }

  now = (shown.visit, shown.stage())
  @waited = if @seen == now { @waited + 1 } else { 0 }
  @seen = now
  seconds = @waited / steps_per_second
  match shown.stage() {
    :burying => if seconds >= seconds_before_burying { bury(shown) } else { [] }
    :soaking => shown.ages.map(past => soak(shown.visit, past)) else []
    :sawing | :polishing => [:leave_to_machine]
    :finished => if seconds >= seconds_on_show { [:start(shown.specimen.next())] } else { [] }
  }
}

// Sand until the specimen is covered, and then one layer of clay.
fn bury(shown: Exhibit) -> List<Order> {
  if shown.burial.flooding() is not none { return [] }
  water_depth = grid.height - shown.burial.bed.loads / (grid.width * bed.loads_per_cell)
  [:choose_sediment(if 5 <= water_depth < 19 { :clay } else { :sand }), :flood]
}

fn soak(visit: Int, past: Ages) -> List<Order> {
  if past.is_over() { return [:dig_up] }
  water = water_for(visit, past.ticks / ages.ticks_per_million_years / million_years_per_water)

  // There's less to watch once the race is run.
  pace: exhibit.Pace = if past.survey.fresh == 0 { :fast } else { :steady }
  [:choose_mineral(water.mineral), :choose_strength(water.strength), :choose_pace(pace)]
}

// Each visit has the minerals in its own order. Nature isn't careful, and on every fourth it turns
// the water to brine too soon.
fn water_for(visit: Int, era: Int) -> Water {
  var minerals = List.filled_by(Mineral.all.size, k => Mineral.all[k])
  var rng = random.new(visit)
  rng.shuffle(edit minerals)
  mineral = minerals[era % minerals.size]
  if visit % 4 == 3 and era >= 2 { return Water { mineral, strength: 8 } }
  Water { mineral, strength: if mineral == :silica { 4 } else { 3 } }
}
