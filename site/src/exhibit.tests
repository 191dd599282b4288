import ./nature { Nature }
import ./testing/play { taken_on }

fn soaking() -> Exhibit {
  var shown = Exhibit(:bone)
  while shown.stage() == :burying {
    shown.step(Pointer { at: vec2(72.0, 0.0), is_pressed: true })
  }

  shown
}

fn ticks_in_a_second(pace: Pace) -> Int? {
  var shown = soaking()
  shown.obey(:choose_pace(pace))
  for _ in 0..steps_per_second { shown.step(none) }
  shown.ages?.ticks
}

test "the ages pass at the pace that's chosen" {
  expect Pace.all.map(ticks_in_a_second) == [0, 24, 120]
}

test "there's nothing to dig up before it's buried, and time stops once it's dug up" {
  var unburied = Exhibit(:log), shown = soaking()
  unburied.obey(:dig_up)
  expect unburied.stage() == :burying

  shown.obey(:dig_up)
  for _ in 0..steps_per_second { shown.step(none) }
  expect shown.stage() == :sawing and shown.ages?.ticks == 0
}

test "a press beside the grid opens a spring at its edge" {
  var shown = soaking()
  shown.step(Pointer { at: vec2(180.0, 40.0), is_pressed: true })
  expect shown.spring == vec2(144.0, 40.0)
}

// An order, and where the visitor then presses, which may be far outside the picture.
data Move { order: Order, x: i16, y: i8, is_nature_on: Bool }

test "a visitor and nature can give any orders at once, and the books still balance" (
  moves: [Move; 6],
) {
  set_time_limit(3m)
  var shown = soaking(), nature = Nature()
  for move in moves {
    shown.obey(move.order)
    for _ in 0..3 {
      if move.is_nature_on {
        for order in nature.orders(shown) { shown.obey(order) }
      }

      shown.step(Pointer { at: vec2(F32(move.x), F32(move.y)), is_pressed: true })
    }
  }

  past = shown.ages else return
  for stock in past.ground.stocks {
    expect stock.brought == stock.dissolved.sum() + stock.deposited.sum() + stock.carried_away
  }
}

fn request_after(order: Order, is_dug_up: Bool) -> Request? {
  var shown = taken_on(:green_shell)
  if is_dug_up { shown.obey(:dig_up) }
  shown.obey(order)
  shown.request
}

test request_after {
  :start_over, false              => some(Request.green_shell)
  :start_over, true               => some(Request.green_shell)
  :choose_specimen(:shell), false => some(Request.green_shell)
  :choose_specimen(:log), false   => none
  :start(:log), true              => none
  :give_up, false                 => none
  :give_up, true                  => none
  :take_on(:agate_log), false     => some(Request.agate_log)
  :hand_to_nature, false          => none
  :hand_to_nature, true           => some(Request.green_shell)
}
