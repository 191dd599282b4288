import codec
import sha256
import ./testing/samples { unfilled_and_cut_off }

const layer_loads = grid.width * bed.loads_per_cell

// Sand until the specimen is covered, and then `lid` over that.
fn buried(specimen: Specimen, lid: bed.Sediment = :clay) -> Ages {
  var bed = Bed(52 + specimen.rests_at)
  bed.flood(:sand, (specimen.rests_at.to_int_clamped(0, 96) + 37) * layer_loads, 1.0)
  bed.flood(lid, 96 * layer_loads, 2.0)
  Ages(specimen, bed)
}

fn run(edit ages: Ages, mineral: Mineral, strength: Strength, ticks: Int) {
  for _ in 0..ticks { ages.tick(Water { mineral, strength }) }
}

fn percent_kept(specimen: Specimen, strength: Strength, lid: bed.Sediment = :clay) -> Int {
  var ages = buried(specimen, lid)
  run(edit ages, :silica, strength, 2400)
  ages.survey.percent(ages.survey.copied)
}

test "every specimen can be won, with middling water under a lid of clay" (specimen: Specimen) {
  set_time_limit(3m)
  expect percent_kept(specimen, 4) >= 90
}

test "weak water is too slow to keep the texture" {
  set_time_limit(3m)
  expect percent_kept(:log, 1) < 55
}

test "without clay to keep the air out, the same water keeps much less" {
  set_time_limit(3m)
  expect percent_kept(:log, 4, lid: :sand) < 75
}

test "strong water seals the outside, so the middle rots and gets none of the next mineral" {
  set_time_limit(3m)
  var ages = buried(:log)
  run(edit ages, :calcite, 10, 1500)
  expect unfilled_and_cut_off(ages.ground.cells) > ages.body.size / 2

  run(edit ages, :iron, 5, 900)
  heart = grid.place(72, 45)
  expect ages.ground.cells[heart].fabric == :rotted and ages.survey.percent(ages.survey.rotted) > 50
  expect ages.ground.account(:iron).deposited == 0 and ages.ground.account(:iron).carried_away > 0
}

test "pure water leaves nothing, and the ages come to an end" {
  set_time_limit(3m)
  var ages = buried(:shell)
  run(edit ages, :silica, 0, last_tick + 5)
  expect ages.ticks == last_tick and ages.survey.percent(ages.survey.rotted) == 100
  expect ages.ground.account(:silica).brought == 0
}

test "a spring brings mineral to where it's opened, and only downstream of there" {
  var ages = buried(:bone)
  for _ in 0..40 {
    ages.tick(Water { mineral: :copper, strength: 0 }, shading.vec2(72.0, 32.0))
  }

  expect ages.ground.dissolved_at(grid.place(80, 32)) > 3000
  expect ages.ground.dissolved_at(grid.place(55, 32)) == 0
}

test "in pure water each cell of tissue decays at its own rate, which no limit has cut short" (
  specimen: Specimen,
  has_lid: Bool,
) {
  set_time_limit(3m)
  var ages = buried(specimen, lid: if has_lid { :clay } else { :sand })
  run(edit ages, :silica, 0, 7)
  tissue = ages.body.filter(at => ages.ground.cells[at].fabric == :fresh)
  expect tissue.size > 1000
  for at in tissue {
    expect ages.ground.cells[at].freshness == cell.full_freshness - 7 * ages.losses[at]
    expect least_loss < ages.losses[at] < most_loss
  }
}

// A digest of every cell, and of each mineral's stone in it.
fn fingerprint(past: Ages) -> Text {
  var numbers = List<Int>()
  for it in past.ground.cells {
    numbers.extend([Int(it.fabric), it.freshness, it.replica, it.filling, it.crust])
  }

  for stock in past.ground.stocks {
    for amount in stock.deposited { numbers.push(amount) }
  }

  codec.hex(sha256.sha256(numbers.map(n => "{n}").join(","))[..8])
}

// Between them, these waters copy, crust, seal off, rot and fill.
test "the same grave and waters give the same fossil as they always have, cell for cell" {
  set_time_limit(6m)
  fossils = Specimen.all.map(specimen => {
    var ages = buried(specimen)
    for (mineral, strength) in [(Mineral.silica, 4), (:copper, 3), (:iron, 1), (:manganese, 5)] {
      run(edit ages, mineral, strength, 300)
    }

    run(edit ages, :calcite, 8, 1800)
    fingerprint(ages)
  })

  expect fossils == ["5a6a9b7c9a60a8be", "dabc675f572996e0", "30dad4a33157f9dc"]
}
