// The whole exhibit, apart from its picture. It runs on the CPU, so it outlasts a lost GPU.
import shading { Vec2, vec2 }
import ./ages { Ages, Strength, Water, has_rinsed }
import ./bed { Sediment }
import ./bench { Bench, has_rested, has_switched }
import ./burial { Burial }
import ./grid
import ./ground { leads_to, only_brings }
import ./mineral { Mineral }
import ./request { Request }
import ./specimen { Specimen }

pub const steps_per_second = 60

const grid_size = vec2(F32(grid.width), F32(grid.height))

// `at` is in cells.
pub data Pointer { at: Vec2, is_pressed: Bool }

pub type Stage = burying | soaking | sawing | polishing | finished

// How fast the ages pass.
pub table Pace | title: Str | ticks_per_second: Int {
  paused       | "Pause"    | 0
  steady       | "Play"     | 24
  fast         | "Hurry"    | 120
}

// All that the page's controls can ask for.
pub type Order =
  | start(Specimen)
  | start_over
  | take_on(Request)
  | give_up
  | hand_to_nature
  | choose_specimen(Specimen)
  | choose_sediment(Sediment)
  | flood
  | choose_mineral(Mineral)
  | choose_strength(Strength)
  | rinse
  | choose_pace(Pace)
  | pause_or_play
  | dig_up
  | leave_to_machine
  | stop_machine

// `visit` counts the specimens that came before this one. `ages` begin once the lake has been
// filled, and on a request it then `is_waiting` for someone to start them.
pub type Exhibit {
  pub readonly visit: Int,
  pub readonly specimen: Specimen,
  pub readonly request: Request? = none,
  pub readonly burial: Burial,
  pub readonly sediment: Sediment = :sand,
  pub readonly ages: Ages? = none,
  pub readonly water: Water = Water { mineral: :silica, strength: 4 },
  pub readonly pace: Pace = :steady,
  pub readonly is_waiting: Bool = false,
  pub readonly spring: Vec2? = none,
  owed: Int = 0,
  pub readonly bench: Bench? = none,
}
  // A fossil on the bench has been through the ages, whose survey is its label.
  claim if @bench is not none { @ages is not none }
  claim if @request is some(it) { it.specimen == @specimen }
  // Until the ages are started, no time has passed in the ground.
  claim if @is_waiting { @pace == :paused and @ages is some(past) and past.ticks == 0 }
  // No tick is left over to run during a pause.
  claim 0 <= @owed < steps_per_second
  // Nothing that a visitor or nature does gets around the ground's rules.
  claim every method except [obey] { goes_on(old self, self) }

// It's the same visit, and a specimen that was buried is still there, in the same ground.
spec fn goes_on(before: Exhibit, after: Exhibit) -> Bool {
  after.visit == before.visit
    and after.specimen == before.specimen
    and if before.ages is some(was) { after.ages is some(now) and leads_to(was.ground, now.ground) }
}

pub fn Exhibit.new(specimen: Specimen, visit: Int = 0, request: Request? = none) -> Exhibit {
  require if request is some(it) { it.specimen == specimen }

  Exhibit { visit, specimen, request, burial: Burial(specimen, visit) }
}

pub fn Exhibit.obey(edit self, order: Order) {
  spec is_another = order is :choose_specimen(it) and it != old @specimen
  spec starts_over = order is :start(_) | :start_over | :take_on(_) or is_another
  spec rinses = order == :rinse and old @bench is none and old @ages?.is_over() == false

  // Only starting over replaces the specimen. No other order changes its layers, and only a rinse
  // changes its ground.
  claim if starts_over {
    @visit == old @visit + 1 and @ages is none
  } else {
    goes_on(old self, self)
      and identical(@burial.bed, old @burial.bed)
      and (rinses or @ages?.ground == old @ages?.ground)
  }

  // A rinse is with the chosen water, at any pace, and does nothing unless the ages are passing.
  claim if rinses {
    old @ages is some(was) and @ages is some(now) and has_rinsed(@water, was, now)
  } else if order == :rinse {
    identical(self, old self)
  }

  // A choice is kept until the next one, and changes no other.
  claim if not starts_over {
    @water.mineral == (if order is :choose_mineral(it) { it } else { old @water.mineral })
      and @water.strength == (if order is :choose_strength(it) { it } else { old @water.strength })
      and @pace == match order {
        :choose_pace(it) => it
        :pause_or_play => if old @pace == :paused { Pace.steady } else { Pace.paused }
        else => old @pace
      }
  }

  // Only an order to play or to hurry starts ages that are waiting.
  spec plays = order is :choose_pace(:steady | :fast) | :pause_or_play
  claim @is_waiting == (old @is_waiting and not starts_over and not plays)

  // The machine is only started or stopped by its own orders, and no order does any of its work.
  claim if not starts_over and @bench is some(now) {
    if old @bench is some(was) {
      is_running = order == :leave_to_machine or (was.is_automatic and order != :stop_machine)
      has_switched(is_running, was, now)
    } else {
      not now.is_automatic
    }
  }

  // A request lasts until one of these ends it. Once the fossil is dug up, nature can't change it,
  // so it's still the visitor's own work.
  spec is_ended =
    order is :start(_) | :give_up or is_another or (order == :hand_to_nature and old @bench is none)
  claim @request
    == if order is :take_on(it) { some(it) } else if is_ended { none } else { old @request }

  match order {
    :start(specimen) => self = Exhibit(specimen, visit: @visit + 1)
    :start_over => self = Exhibit(@specimen, visit: @visit + 1, request: @request)
    :take_on(request) => self = Exhibit(request.specimen, visit: @visit + 1, request: request)
    :give_up => @request = none
    :hand_to_nature => if @bench is none { @request = none }
    :choose_specimen(specimen) => if specimen != @specimen {
      self = Exhibit(specimen, visit: @visit + 1)
    }
    :choose_sediment(sediment) => @sediment = sediment
    :flood => @burial.send_flood(@sediment)
    :choose_mineral(mineral) => @water.mineral = mineral
    :choose_strength(strength) => @water.strength = strength
    :rinse => if @bench is none and edit @ages is some(past) { past.rinse(@water) }
    :choose_pace(pace) => @choose_pace(pace)
    :pause_or_play => @choose_pace(if @pace == :paused { :steady } else { :paused })
    :dig_up => @dig_up()
    :leave_to_machine => if edit @bench is some(bench) { bench.leave_to_machine() }
    :stop_machine => if edit @bench is some(bench) { bench.stop_machine() }
  }
}

fn Exhibit.choose_pace(edit self, pace: Pace) {
  @pace = pace
  if pace != :paused { @is_waiting = false }
}

fn Exhibit.dig_up(edit self) {
  if @bench is not none { return }
  ages = @ages else return
  @spring = none
  @bench = Bench(@specimen, ages.body)
}

pub fn Exhibit.step(edit self, pointer: Pointer?) {
  claim @water == old @water and @request == old @request

  // On a request, the ages wait at a pause, before any time has passed. That's the one time that
  // the pace changes unasked.
  claim if @request is not none and old @ages is none and @ages is some(now) {
    @is_waiting and @pace == :paused and now.ticks == 0
  } else {
    @is_waiting == old @is_waiting and @pace == old @pace
  }

  // Only the chosen mineral comes in, and time stands still at a pause and on the bench.
  claim if old @ages is some(was) {
    @ages is some(now)
      and only_brings(@water.mineral, was.ground, now.ground)
      and if @pace == :paused or old @bench is not none { identical(now, was) }
  }

  // A stopped machine stays stopped, and then only a press saws or polishes.
  claim if old @bench is some(was) and not was.is_automatic {
    @bench is some(now)
      and not now.is_automatic
      and (pointer?.is_pressed == true or has_rested(was, now))
  }

  pressed_at = if pointer is some(seen) and seen.is_pressed { seen.at } else { none }
  if edit @bench is some(bench) {
    bench.step(pressed_at)
  } else if @ages is none {
    @bury(pressed_at)
  } else {
    @soak(pressed_at)
  }
}

pub fn Exhibit.stage(self) -> Stage {
  bench = @bench else return if @ages is none { :burying } else { :soaking }
  match bench.job {
    :lifting | :sawing | :parting => :sawing
    :polishing => :polishing
    :finished => :finished
  }
}

fn Exhibit.bury(edit self, pressed_at: Vec2?) {
  proved require @ages is none

  @burial.step(@sediment, pressed_at?.x)
  if not @burial.bed.is_full() { return }
  @ages = Ages(@specimen, @burial.bed)

  // A request's hint counts on its first water, which can't be chosen during the burial.
  if @request is not none { (@pace, @is_waiting) = (:paused, true) }
}

fn Exhibit.soak(edit self, pressed_at: Vec2?) {
  proved require @bench is none

  edit ages = @ages else return

  // A wide window shows more than the grid, and a press out there opens a spring at its edge.
  @spring = pressed_at.map(at => at.max(Vec2.zero()).min(grid_size))
  @owed += @pace.ticks_per_second
  while @owed >= steps_per_second {
    ages.tick(@water, @spring)
    @owed -= steps_per_second
  }
}
