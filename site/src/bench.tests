fn new_bench(on_it: Specimen) -> Bench {
  var body = List<Place>()
  for at in 0..grid.count {
    if on_it.anatomy(grave.center(at) - specimen.middle).outline < 0 { body.push(at) }
  }

  Bench(on_it, body)
}

fn work_for(edit bench: Bench, seconds: Int, pressed_at: Vec2? = none) {
  for _ in 0..seconds * 60 { bench.step(pressed_at) }
}

test "the saw only moves while it's pushed" {
  var bench = new_bench(:log)
  work_for(edit bench, 10)
  expect bench.job == :sawing and bench.progress == 0

  work_for(edit bench, 2, vec2(0.0, 0.0))
  work_for(edit bench, 10)
  expect bench.job == :sawing and 0.5 < bench.progress < 0.6
}

test "the slice only shines where it has been rubbed" {
  var bench = new_bench(:bone)
  work_for(edit bench, 10, vec2(30.0, 52.0))
  expect bench.job == :polishing
  expect bench.shine[grid.place(30, 52)] == 1 and bench.shine[grid.place(50, 52)] == 0
}

test "the machine finishes any specimen within twenty seconds" (on_it: Specimen) {
  var bench = new_bench(on_it)
  bench.leave_to_machine()
  work_for(edit bench, 20)
  expect bench.job == :finished
}

test "the last corners are polished for the visitor, even once the machine has been stopped" {
  var bench = new_bench(:shell)
  bench.leave_to_machine()
  while bench.job != :polishing or bench.progress < polished_enough { bench.step(none) }
  bench.stop_machine()
  work_for(edit bench, 1)
  expect bench.job == :finished
}
