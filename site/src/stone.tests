import ./mineral { Mineral }

// The size of a pixel, in cells, when a slice is zoomed in on.
const pixel: F32 = 0.03

// The spots of tissue along a slanting line across a specimen, a pixel apart.
fn transect(shown: Specimen) -> List<Spot> {
  List
    .filled_by(
      4000,
      k => Spot(shown, vec2(12.0, 36.0) + vec2(0.96, 0.28) * pixel * F32(k), pixel, 0),
    )
    .filter(spot => spot.anatomy.outline < 0 and spot.anatomy.cavity > 0)
}

fn grain_at(spot: Spot) -> Grain {
  Grain.of(spot.specimen, spot.at - specimen.middle, spot.anatomy, spot.blur)
}

fn light_of(color: Rgb) -> F32 { color.r + color.g + color.b }

// How much the fine detail changes the light from a copy, in percent.
fn detail(shown: Specimen, mineral: Mineral, freshness: F32) -> F32 {
  var change: F32 = 0, light: F32 = 0
  for spot in transect(shown) {
    grain = grain_at(spot)
    sharp = light_of(spot.copy_in(Shades.of(mineral), grain, freshness))
    plain = light_of(spot.copy_in(Shades.of(mineral), Grain { ..grain, fine: 0 }, freshness))
    change += (sharp - plain).abs()
    light += plain
  }

  change / light * 100
}

test "a copy that's made in time shows detail, and the later it's made the less it has" {
  for shown in Specimen.all {
    for mineral in Mineral.all {
      details = [F32(1), 0.4, 0.25, 0.15, 0.05].map(freshness => detail(shown, mineral, freshness))
      expect details[0] > 6
      expect details[0] > details[1] > details[2] > details[3] > details[4] == 0

      // The label says that a copy has its finest detail if the tissue was still 40% fresh.
      expect details[1] > details[0] * 0.75 and details[3] < details[0] * 0.25
    }
  }
}

test "the fine detail is finer than the grid, and turns from light to dark twice in each cell" {
  for shown in Specimen.all {
    fine = transect(shown).map(spot => grain_at(spot).fine)
    turns = List.filled_by(fine.size - 1, k => (fine[k] > 0) != (fine[k + 1] > 0)).count(it => it)
    expect F32(turns) > F32(fine.size) * pixel * 2
  }
}
