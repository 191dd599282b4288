// What the curator's requests mean, in the cells and the books themselves. Only claims use this
// file, and it shares nothing with the code that judges a fossil.
import ./cell { body_size, full_freshness }
import ./exhibit { Exhibit }
import ./ground { Ground }
import ./pocket { is_closed }
import ./request { Measure, Request }

// Each figure is one amount's share of another.
pub spec fn part(measure: Measure, ground: Ground) -> Int {
  cells = ground.cells
  match measure {
    :kept => cells.count(it => it.fabric == :copied)
    :rotted => cells.count(it => it.fabric == :rotted)
    :finest_detail =>
      cells.count(it => it.fabric == :copied and it.freshness * 100 >= full_freshness * 40)
    :hollow => cells.sum(it => it.hollow)
    :share(mineral) => ground.stocks[Int(mineral)].deposited.sum()
  }
}

pub spec fn whole(measure: Measure, ground: Ground) -> Int {
  cells = ground.cells
  tissue = cells.count(it => it.fabric == :fresh) + part(:kept, ground) + part(:rotted, ground)
  match measure {
    :kept | :rotted | :finest_detail => tissue
    :hollow => (tissue + cells.count(it => it.fabric == :cavity)) * body_size
    :share(_) => ground.stocks.sum(stock => stock.deposited.sum())
  }
}

// Nothing is 0%, even of nothing.
pub spec fn reaches(ground: Ground, measure: Measure, percent: Int) -> Bool {
  part(measure, ground) > 0 and part(measure, ground) * 100 >= whole(measure, ground) * percent
}

// Whether the specimen meets each of a request's conditions, in the order that they're shown.
pub spec fn answers(request: Request, ground: Ground) -> [Bool] {
  match request {
    :green_shell => [reaches(ground, :kept, 90), reaches(ground, :share(:copper), 70)]
    :three_color_log => [
      reaches(ground, :kept, 90),
      reaches(ground, :share(:silica), 20),
      reaches(ground, :share(:iron), 20),
      reaches(ground, :share(:copper), 20),
    ]
    :rainbow_shell => [
      reaches(ground, :kept, 90),
      reaches(ground, :share(:silica), 10),
      reaches(ground, :share(:calcite), 10),
      reaches(ground, :share(:iron), 10),
      reaches(ground, :share(:copper), 10),
      reaches(ground, :share(:manganese), 10),
    ]
    :geode_bone => [
      reaches(ground, :kept, 80),
      reaches(ground, :hollow, 10),
      is_closed(ground.cells),
    ]
    :agate_log => [reaches(ground, :rotted, 75), not reaches(ground, :hollow, 25)]
    :flawless_bone => [reaches(ground, :finest_detail, 82)]
  }
}

// It's a finished fossil of the right kind, made on this request, that meets every condition.
pub spec fn earns_place(shown: Exhibit, request: Request) -> Bool {
  shown.request == request
    and shown.specimen == request.specimen
    and shown.bench?.job == :finished
    and shown.ages is some(past)
    and answers(request, past.ground).all(is_met => is_met)
}
