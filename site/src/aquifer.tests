const sand = Medium { permeability: 1.0, spreading: 0.05 }
const clay = Medium { permeability: 0.02, spreading: 0.05 }

fn aquifer_with_clay(is_clay: fn(Int, Int) -> Bool) -> Aquifer {
  media =
    List.filled_by(count, at => if is_clay(grid.column(at), grid.row(at)) { clay } else { sand })
  Aquifer(media, List.filled(count, Cell.sediment()))
}

test "water runs straight through even sand" {
  aquifer = aquifer_with_clay((_, _) => false)
  expect aquifer.outflows[grid.place(50, 50)] == Outflow { left: 50, right: 500, up: 50, down: 50 }
  expect aquifer.outlet(50) == 450
}

test "it barely moves in a layer of clay" {
  aquifer = aquifer_with_clay((_, y) => 40 <= y < 60)
  expect aquifer.velocity(grid.place(50, 50)).x < aquifer.velocity(grid.place(50, 20)).x / 40
}

test "it parts around a lump of clay, and as much passes the lump as came in" {
  aquifer = aquifer_with_clay((x, y) => 60 <= x < 84 and 38 <= y < 58)
  expect aquifer.velocity(grid.place(57, 40)).y < -0.05
    and aquifer.velocity(grid.place(57, 55)).y > 0.05

  var coming = 0.0, passing = 0.0
  for y in 0..height {
    coming += aquifer.flow_east(grid.place(5, y))
    passing += aquifer.flow_east(grid.place(72, y))
  }

  expect (passing / coming - 1.0).abs() < 0.03
}
