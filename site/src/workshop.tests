test "the lamp and the saw still move after the bench has been on show for a week" {
  at_work = Bench(:bone, [0])
  var scene = Scene {}
  for _ in 0..7 * 24 * 60 { scene = scene.next(:bone, at_work, none, 60) }
  later = scene.next(:bone, at_work, none, 1.0 / 60.0)
  expect 0.016 < later.time - scene.time < 0.017
  expect 0.011 < later.saw.spin - scene.saw.spin < 0.012
}
