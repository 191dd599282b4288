// What an order or a step may change in the exhibit, with one function for each rule. Only claims
// use this file.
import ./ages { has_rinsed }
import ./bench { has_rested, has_switched }
import ./exhibit { Exhibit, Order, Pace, Pointer }
import ./ground { leads_to, only_brings }

// It's the same visit, and a specimen that was buried is still there, in the same ground.
pub spec fn goes_on(before: Exhibit, after: Exhibit) -> Bool {
  after.visit == before.visit
    and after.specimen == before.specimen
    and if before.ages is some(was) { after.ages is some(now) and leads_to(was.ground, now.ground) }
}

// ## An order

spec fn chooses_another(order: Order, before: Exhibit) -> Bool {
  order is :choose_specimen(it) and it != before.specimen
}

spec fn starts_over(order: Order, before: Exhibit) -> Bool {
  order is :start(_) | :start_over | :take_on(_) or chooses_another(order, before)
}

spec fn rinses(order: Order, before: Exhibit) -> Bool {
  order == :rinse and before.bench is none and before.ages?.is_over() == false
}

// Only starting over replaces the specimen. No other order changes its layers, and only a rinse
// changes its ground.
pub spec fn ground_lasts(order: Order, before: Exhibit, after: Exhibit) -> Bool {
  if starts_over(order, before) {
    after.visit == before.visit + 1 and after.ages is none
  } else {
    goes_on(before, after)
      and identical(after.burial.bed, before.burial.bed)
      and (rinses(order, before) or after.ages?.ground == before.ages?.ground)
  }
}

// A rinse is with the chosen water, at any pace, and does nothing unless the ages are passing.
pub spec fn rinses_while_ages_last(order: Order, before: Exhibit, after: Exhibit) -> Bool {
  if rinses(order, before) {
    before.ages is some(was) and after.ages is some(now) and has_rinsed(after.water, was, now)
  } else if order == :rinse {
    identical(after, before)
  }
}

// A choice is kept until the next one, and changes no other.
pub spec fn choices_last(order: Order, before: Exhibit, after: Exhibit) -> Bool {
  mineral = if order is :choose_mineral(it) { it } else { before.water.mineral }
  strength = if order is :choose_strength(it) { it } else { before.water.strength }
  pace = match order {
    :choose_pace(it) => it
    :pause_or_play => if before.pace == :paused { Pace.steady } else { Pace.paused }
    else => before.pace
  }

  if not starts_over(order, before) {
    after.water.mineral == mineral and after.water.strength == strength and after.pace == pace
  }
}

// Only an order to play or to hurry starts ages that are waiting.
pub spec fn wait_lasts_until_play(order: Order, before: Exhibit, after: Exhibit) -> Bool {
  plays = order is :choose_pace(:steady | :fast) | :pause_or_play
  after.is_waiting == (before.is_waiting and not starts_over(order, before) and not plays)
}

// The machine is only started or stopped by its own orders, and no order does any of its work.
pub spec fn machine_follows_orders(order: Order, before: Exhibit, after: Exhibit) -> Bool {
  if not starts_over(order, before) and after.bench is some(now) {
    if before.bench is some(was) {
      is_running = order == :leave_to_machine or (was.is_machine_running and order != :stop_machine)
      has_switched(is_running, was, now)
    } else {
      not now.is_machine_running
    }
  }
}

// Once the fossil is dug up, nature can't change it, so it's still the visitor's own work.
pub spec fn request_lasts_until_ended(order: Order, before: Exhibit, after: Exhibit) -> Bool {
  is_ended = order is :start(_) | :give_up
    or chooses_another(order, before)
    or (order == :hand_to_nature and before.bench is none)
  after.request
    == if order is :take_on(it) { some(it) } else if is_ended { none } else { before.request }
}

// ## A step

// On a request, the ages wait at a pause, before any time has passed. That's the one time that the
// pace changes unasked.
pub spec fn pauses_only_to_wait(before: Exhibit, after: Exhibit) -> Bool {
  if after.request is not none and before.ages is none and after.ages is some(now) {
    after.is_waiting and after.pace == :paused and now.ticks == 0
  } else {
    after.is_waiting == before.is_waiting and after.pace == before.pace
  }
}

pub spec fn only_chosen_mineral_comes(before: Exhibit, after: Exhibit) -> Bool {
  if before.ages is some(was) {
    after.ages is some(now) and only_brings(after.water.mineral, was.ground, now.ground)
  }
}

pub spec fn time_stops_at_pause_and_on_bench(before: Exhibit, after: Exhibit) -> Bool {
  if before.ages is some(was) and (after.pace == :paused or before.bench is not none) {
    after.ages is some(now) and identical(now, was)
  }
}

// A stopped machine stays stopped, and then only a press saws or polishes.
pub spec fn stopped_machine_rests(pointer: Pointer?, before: Exhibit, after: Exhibit) -> Bool {
  if before.bench is some(was) and not was.is_machine_running {
    after.bench is some(now)
      and not now.is_machine_running
      and (pointer?.is_pressed == true or has_rested(was, now))
  }
}
