test "floods come one after another, and each leaves its layer" {
  var burial = Burial(:bone, 0)
  before = burial.bed.loads
  burial.send_flood(:clay)
  burial.send_flood(:sand)
  expect burial.flooding() == :clay
  for _ in 0..100 { burial.step(:sand, none) }
  expect burial.flooding() == :sand
  for _ in 0..100 { burial.step(:sand, none) }
  expect burial.flooding() is none and burial.bed.loads - before == 28 * 144 * 8
}

test "nothing settles until somebody pours" {
  var burial = Burial(:log, 0)
  before = burial.bed.loads
  burial.step(:sand, none)
  expect burial.bed.loads == before
  burial.step(:sand, 30.0)
  expect burial.bed.loads == before + loads_per_step
}
