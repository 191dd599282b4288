// The buried specimen and the sediment around it, with every mineral that's in them. Other modules
// can only change a Ground through these methods, so its rules hold whatever they ask for.
import ./cell { Cell, follows }
import ./grid { Place, count }
import ./mineral { Mineral, Rate, mineral_count }
import ./pocket { is_closed, is_reachable, is_sealed, whole_specimen }
import ./reach
import ./stock { Outflow, Stock }

// There's a Stock for each mineral, in the order of `Mineral.all`.
pub type Ground { pub readonly cells: List<Cell>, pub readonly stocks: List<Stock> }
  where cells.size == count and stocks.size == mineral_count
  // The stone in each cell is just what the books say was deposited there.
  claim every at in 0..count {
    @cells[at].stone() == @stocks.sum(stock => stock.deposited[at])
  }
  claim every method { leads_to(old self, self) }

// What holds between a ground and the same ground at any later time.
pub spec fn leads_to(before: Ground, after: Ground) -> Bool {
  keeps_fates(before, after) and keeps_pockets(before, after) and keeps_books(before, after)
}

// So a rule about one change holds for any run of them.
pub proof fn leads_on(first: Ground, second: Ground, third: Ground) {
  require leads_to(first, second) and leads_to(second, third)
  claim leads_to(first, third)
}

// No cell's fate is ever undone.
spec fn keeps_fates(before: Ground, after: Ground) -> Bool {
  every at in 0..count { follows(before.cells[at], after.cells[at]) }
}

// Nothing that has been brought in, deposited or carried away is ever struck off.
spec fn keeps_books(before: Ground, after: Ground) -> Bool {
  every k in 0..mineral_count {
    after.stocks[k].brought >= before.stocks[k].brought
      and after.stocks[k].carried_away >= before.stocks[k].carried_away
      and every at in 0..count {
        after.stocks[k].deposited[at] >= before.stocks[k].deposited[at]
      }
  }
}

// A sealed pocket stays sealed, and never gains or loses any of any mineral.
spec fn keeps_pockets(before: Ground, after: Ground) -> Bool {
  every pocket: List<Bool> {
    if is_sealed(before.cells, pocket) {
      is_sealed(after.cells, pocket) and every k in 0..mineral_count {
        after.stocks[k].held_in(pocket) == before.stocks[k].held_in(pocket)
      }
    }
  }
}

pub spec fn stays_closed(before: Ground, after: Ground) -> Bool {
  specimen = whole_specimen(before.cells)
  if is_closed(before.cells) {
    is_closed(after.cells) and every k in 0..mineral_count {
      after.stocks[k].held_in(specimen) == before.stocks[k].held_in(specimen)
    }
  }
}

// Nothing has come in from outside, and nothing has gone out.
pub spec fn keeps_totals(before: Ground, after: Ground) -> Bool {
  every k in 0..mineral_count {
    after.stocks[k].brought == before.stocks[k].brought
      and after.stocks[k].carried_away == before.stocks[k].carried_away
  }
}

// No mineral but this one has come in from outside.
pub spec fn only_brings(mineral: Mineral, before: Ground, after: Ground) -> Bool {
  every k in 0..mineral_count {
    k == Int(mineral) or after.stocks[k].brought == before.stocks[k].brought
  }
}

// Every cell is as it was, and so are the books of every other mineral.
spec fn only_moves(mineral: Mineral, before: Ground, after: Ground) -> Bool {
  after.cells == before.cells
    and every k in 0..mineral_count { k == Int(mineral) or after.stocks[k] == before.stocks[k] }
}

// Every other cell is as it was, and has the same minerals in its water and in its stone.
spec fn only_changes(at: Place, before: Ground, after: Ground) -> Bool {
  every other in 0..count {
    if other != at {
      after.cells[other] == before.cells[other] and every k in 0..mineral_count {
        after.stocks[k].dissolved[other] == before.stocks[k].dissolved[other]
          and after.stocks[k].deposited[other] == before.stocks[k].deposited[other]
      }
    }
  }
}

pub fn Ground.new(take cells: List<Cell>) -> Ground {
  require cells.size == count and cells.all(cell => cell.stone() == 0)
  claim result.cells == old cells
  claim every stock in result.stocks { stock.brought == 0 }

  Ground { cells, stocks: List.filled(mineral_count, Stock()) }
}

// One mineral's line in the ledger.
pub data Account { brought: Int, dissolved: Int, deposited: Int, carried_away: Int }

// Each figure is what counting it up, cell by cell, would give.
pub spec fn Account.describes(self, stock: Stock) -> Bool {
  @brought == stock.brought
    and @dissolved == stock.dissolved.sum()
    and @deposited == stock.deposited.sum()
    and @carried_away == stock.carried_away
}

pub fn Ground.account(self, mineral: Mineral) -> Account {
  claim result.brought == result.dissolved + result.deposited + result.carried_away
  claim result.describes(@stocks[Int(mineral)])

  stock = @stocks[Int(mineral)]
  Account {
    brought: stock.brought,
    dissolved: stock.brought - stock.in_stone - stock.carried_away,
    deposited: stock.in_stone,
    carried_away: stock.carried_away,
  }
}

pub fn Ground.ledger(self) -> List<Account> { Mineral.all.map(mineral => @account(mineral)) }

// Water that's poured only ever enters the sediment, and has to seep into the specimen from there.
pub fn Ground.pour(edit self, mineral: Mineral, at: Place, amount: Size) {
  claim @stocks[Int(mineral)].brought
    == old @stocks[Int(mineral)].brought + if @cells[at].fabric == :sediment { amount } else { 0 }
  claim @stocks[Int(mineral)].carried_away == old @stocks[Int(mineral)].carried_away
  claim only_moves(mineral, old self, self) and only_changes(at, old self, self)

  if @cells[at].fabric == :sediment { @stocks[Int(mineral)].pour(at, amount) }
}

// It only drains from the sediment too.
pub fn Ground.drain(edit self, at: Place, share: Rate) {
  claim @cells == old @cells and only_changes(at, old self, self)

  // It brings nothing in, and all that the cell's water loses is carried away.
  claim every k in 0..mineral_count {
    (before, after) = (old @stocks[k], @stocks[k])
    lost = if @cells[at].fabric == :sediment { before.dissolved[at] * share / 1000 } else { 0 }
    after.brought == before.brought
      and after.dissolved[at] == before.dissolved[at] - lost
      and after.carried_away == before.carried_away + lost
  }

  if @cells[at].fabric != :sediment { return }
  for edit stock in @stocks { stock.drain(at, share) }
}

pub fn Ground.seep(edit self, mineral: Mineral, outflows: [Outflow]) {
  require outflows.size == count
  claim keeps_totals(old self, self) and only_moves(mineral, old self, self)
  claim @stocks[Int(mineral)].deposited == old @stocks[Int(mineral)].deposited

  @stocks[Int(mineral)].seep(@cells, outflows)
}

// The cell's water has lost every other mineral. This one has taken their place, microgram for
// microgram, until there was `level` of it, and any that was there already has stayed.
spec fn is_swapped(mineral: Mineral, level: Int, at: Int, before: Ground, after: Ground) -> Bool {
  had = before.stocks[Int(mineral)].dissolved[at]
  had_in_all = before.stocks.sum(stock => stock.dissolved[at])
  every k in 0..mineral_count {
    after.stocks[k].dissolved[at]
      == if k == Int(mineral) { max(had, min(had_in_all, level)) } else { 0 }
  }
}

spec fn has_same_water(at: Int, before: Ground, after: Ground) -> Bool {
  every k in 0..mineral_count {
    after.stocks[k].dissolved[at] == before.stocks[k].dissolved[at]
  }
}

// No tissue and no stone has changed. No mineral but this one has come in, none of it has gone out,
// and no more has come in than has gone out.
pub spec fn only_swaps(mineral: Mineral, before: Ground, after: Ground) -> Bool {
  (was, now) = (before.stocks, after.stocks)
  after.cells == before.cells
    and (every k in 0..mineral_count { now[k].deposited == was[k].deposited })
    and only_brings(mineral, before, after)
    and now[Int(mineral)].carried_away == was[Int(mineral)].carried_away
    and now[Int(mineral)].brought - was[Int(mineral)].brought
      <= now.sum(stock => stock.carried_away) - was.sum(stock => stock.carried_away)
}

// The water has been swapped in every cell that water from outside can reach, and in no other.
pub spec fn is_rinsed(mineral: Mineral, level: Int, before: Ground, after: Ground) -> Bool {
  every at in 0..count {
    if is_reachable(before.cells, at) {
      is_swapped(mineral, level, at, before, after)
    } else {
      has_same_water(at, before, after)
    }
  }
}

// Washes the other minerals out of the water, and puts this one in their place, up to `level` in a
// cell. A sealed pocket receives nothing more, so it keeps its old water.
pub fn Ground.rinse(edit self, mineral: Mineral, level: Size) {
  claim is_rinsed(mineral, level, old self, self) and only_swaps(mineral, old self, self)

  is_cut_off = reach.cut_off(@cells)
  for at in 0..count {
    invariant every k in 0..count {
      if k < at and not is_cut_off[k] {
        is_swapped(mineral, level, k, old self, self)
      } else {
        has_same_water(k, old self, self)
      }
    }

    if not is_cut_off[at] { @rinse_cell(mineral, at, level) }
  }
}

fn Ground.rinse_cell(edit self, mineral: Mineral, at: Place, level: Size) {
  proved require is_reachable(@cells, at)
  claim is_swapped(mineral, level, at, old self, self)
  claim only_swaps(mineral, old self, self) and only_changes(at, old self, self)

  chosen = @stocks[Int(mineral)].dissolved[at]
  washed_out = @dissolved_at(at) - chosen
  for other in Mineral.all {
    if other != mineral { @stocks[Int(other)].drain(at, 1000) }
  }

  @stocks[Int(mineral)].pour(at, min(washed_out, max(level - chosen, 0)))
}

// Fresh tissue has had one turn to decay. No water speeds that up, and none slows it by more than
// three fifths, so tissue that isn't replaced can't wait for ever.
pub spec fn has_decayed(before: Cell, after: Cell, loss: Int) -> Bool {
  if before.fabric == :fresh {
    before.freshness - loss <= after.freshness <= max(before.freshness - loss * 2 / 5, 0)
  }
}

// Runs one tick of the race in a cell, which loses `loss` of its freshness unless its water
// protects it. `groundwater` is the micrograms in a cell of the water that's flowing past.
pub fn Ground.react(edit self, at: Place, loss: Size, groundwater: Size) {
  claim keeps_totals(old self, self) and only_changes(at, old self, self)

  claim has_decayed(old @cells[at], @cells[at], loss)

  // Only copper and manganese hold decay back.
  spec protectors = old [Mineral.copper, :manganese].sum(it => @stocks[Int(it)].dissolved[at])
  claim if protectors == 0 and old @cells[at].fabric == :fresh {
    @cells[at].freshness == max(old @cells[at].freshness - loss, 0)
  }

  (outside, growth) = (@dissolved_outside(at, groundwater), @growth_at(at))
  @cells[at].decay(loss * (1000 - @protection_at(at)) / 1000)
  for mineral in Mineral.all { @deposit(mineral, at, outside, growth) }
}

fn Ground.deposit(edit self, mineral: Mineral, at: Place, outside: Size, growth: Rate) {
  edit stock = @stocks[Int(mineral)]
  if stock.dissolved[at] == 0 { return }
  stock.deposit(at, @cells[at].absorb(mineral, stock.dissolved[at], outside, growth))
}

// The micrograms of all the minerals in a cell's water.
pub fn Ground.dissolved_at(self, at: Place) -> Size { @stocks.sum(stock => stock.dissolved[at]) }

// A crust only forms where the specimen meets the sediment. It goes by the micrograms in the
// groundwater, or in the water right there if that has more, as it does by a spring or where
// mineral has piled up.
fn Ground.dissolved_outside(self, at: Place, groundwater: Size) -> Size {
  var most: Size = 0
  for next in grid.neighbors(at) {
    if @cells[next].fabric == :sediment { most = max(most, max(groundwater, @dissolved_at(next))) }
  }

  most
}

const growth_per_wall = 14

// Crystals grow inward from the walls of a hollow, which is what gives agate its bands.
fn Ground.growth_at(self, at: Place) -> Rate {
  if @cells[at].hollow == 0 { return 0 }
  grid.neighbors(at).count(next => @cells[next].is_solid()) * growth_per_wall
}

// A mineral holds back decay as well as it can once there's this much of it in a cell's water.
const full_dose = 3000

fn Ground.protection_at(self, at: Place) -> Rate {
  var best: Rate = 0
  for mineral in Mineral.all {
    dose = min(@stocks[Int(mineral)].dissolved[at], full_dose)
    best = max(best, mineral.preserves * dose / full_dose)
  }

  best
}
