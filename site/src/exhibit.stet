// The whole exhibit, apart from its picture. It runs on the CPU, so it outlasts a lost GPU.
import shading { Vec2, vec2 }
import ./ages { Ages, Strength, Water }
import ./bed { Sediment }
import ./bench { Bench }
import ./burial { Burial }
import ./changes
import ./grid
import ./mineral { Mineral }
import ./request { Request }
import ./specimen { Specimen }

pub const steps_per_second = 60

const grid_size = vec2(F32(grid.width), F32(grid.height))

// `at` is in cells.
pub data Pointer { at: Vec2, is_pressed: Bool }

pub type Stage = burying | soaking | sawing | polishing | finished

// How fast the ages pass.
pub table Pace | title: Str | ticks_per_second: Int {
  paused       | "Pause"    | 0
  steady       | "Play"     | 24
  fast         | "Hurry"    | 120
}

// All that the page's controls can ask for.
pub type Order =
  | start(Specimen)
  | start_over
  | take_on(Request)
  | give_up
  | hand_to_nature
  | choose_specimen(Specimen)
  | choose_sediment(Sediment)
  | flood
  | choose_mineral(Mineral)
  | choose_strength(Strength)
  | rinse
  | choose_pace(Pace)
  | pause_or_play
  | dig_up
  | leave_to_machine
  | stop_machine

// `visit` counts the specimens that came before this one. `ages` begin once the lake has been
// filled, and on a request it then `is_waiting` for someone to start them. A step may be worth only
// part of a tick, so `owed` is the time that's due and not yet run, in sixtieths of a tick.
pub type Exhibit {
  pub readonly visit: Int,
  pub readonly specimen: Specimen,
  pub readonly request: Request? = none,
  pub readonly burial: Burial,
  pub readonly sediment: Sediment = :sand,
  pub readonly ages: Ages? = none,
  pub readonly water: Water = Water { mineral: :silica, strength: 4 },
  pub readonly pace: Pace = :steady,
  pub readonly is_waiting: Bool = false,
  pub readonly spring: Vec2? = none,
  owed: Int = 0,
  pub readonly bench: Bench? = none,
}
  // A fossil on the bench has been through the ages, whose survey is its label.
  claim if @bench is not none { @ages is not none }
  claim if @request is some(it) { it.specimen == @specimen }
  // Until the ages are started, no time has passed in the ground.
  claim if @is_waiting { @pace == :paused and @ages is some(past) and past.ticks == 0 }
  // No tick is left over to run during a pause.
  claim 0 <= @owed < steps_per_second
  // Nothing that a visitor or nature does gets around the ground's rules.
  claim every method except [obey] { changes.goes_on(old self, self) }

pub fn Exhibit.new(specimen: Specimen, visit: Int = 0, request: Request? = none) -> Exhibit {
  require if request is some(it) { it.specimen == specimen }

  Exhibit { visit, specimen, request, burial: Burial(specimen, visit) }
}

pub fn Exhibit.obey(edit self, order: Order) {
  claim changes.ground_lasts(order, old self, self)
  claim changes.choices_last(order, old self, self)
  claim changes.rinses_while_ages_last(order, old self, self)
  claim changes.wait_lasts_until_play(order, old self, self)
  claim changes.machine_follows_orders(order, old self, self)
  claim changes.request_lasts_until_ended(order, old self, self)

  match order {
    :start(specimen) => self = Exhibit(specimen, visit: @visit + 1)
    :start_over => self = Exhibit(@specimen, visit: @visit + 1, request: @request)
    :take_on(request) => self = Exhibit(request.specimen, visit: @visit + 1, request: request)
    :give_up => @request = none
    :hand_to_nature => if @bench is none { @request = none }
    :choose_specimen(specimen) => if specimen != @specimen {
      self = Exhibit(specimen, visit: @visit + 1)
    }
    :choose_sediment(sediment) => @sediment = sediment
    :flood => @burial.send_flood(@sediment)
    :choose_mineral(mineral) => @water.mineral = mineral
    :choose_strength(strength) => @water.strength = strength
    :rinse => if @bench is none and edit @ages is some(past) { past.rinse(@water) }
    :choose_pace(pace) => @choose_pace(pace)
    :pause_or_play => @choose_pace(if @pace == :paused { :steady } else { :paused })
    :dig_up => @dig_up()
    :leave_to_machine => if edit @bench is some(bench) { bench.leave_to_machine() }
    :stop_machine => if edit @bench is some(bench) { bench.stop_machine() }
  }
}

fn Exhibit.choose_pace(edit self, pace: Pace) {
  @pace = pace
  if pace != :paused { @is_waiting = false }
}

fn Exhibit.dig_up(edit self) {
  if @bench is not none { return }
  ages = @ages else return
  @spring = none
  @bench = Bench(@specimen, ages.body)
}

pub fn Exhibit.step(edit self, pointer: Pointer?) {
  claim @water == old @water and @request == old @request
  claim changes.pauses_only_to_wait(old self, self)
  claim changes.only_chosen_mineral_comes(old self, self)
  claim changes.time_stops_at_pause_and_on_bench(old self, self)
  claim changes.stopped_machine_rests(pointer, old self, self)

  pressed_at = if pointer is some(seen) and seen.is_pressed { seen.at } else { none }
  if edit @bench is some(bench) {
    bench.step(pressed_at)
  } else if @ages is none {
    @bury(pressed_at)
  } else {
    @soak(pressed_at)
  }
}

pub fn Exhibit.stage(self) -> Stage {
  bench = @bench else return if @ages is none { :burying } else { :soaking }
  match bench.job {
    :lifting | :sawing | :parting => :sawing
    :polishing => :polishing
    :finished => :finished
  }
}

fn Exhibit.bury(edit self, pressed_at: Vec2?) {
  proved require @ages is none

  @burial.step(@sediment, pressed_at?.x)
  if not @burial.bed.is_full() { return }
  @ages = Ages(@specimen, @burial.bed)

  // A request's hint counts on its first water, which can't be chosen during the burial.
  if @request is not none { (@pace, @is_waiting) = (:paused, true) }
}

fn Exhibit.soak(edit self, pressed_at: Vec2?) {
  proved require @bench is none

  edit ages = @ages else return

  // A wide window shows more than the grid, and a press out there opens a spring at its edge.
  @spring = pressed_at.map(at => at.max(Vec2.zero()).min(grid_size))
  @owed += @pace.ticks_per_second
  while @owed >= steps_per_second {
    ages.tick(@water, @spring)
    @owed -= steps_per_second
  }
}
