// One cell of the ground, and the race in it between mineral and decay.
import ./mineral { Mineral, Rate }

// Amounts are in micrograms. A cell's body is tissue, hollow or stone, and pores run through it.
pub const body_size = 20_000
pub const pore_size = 20_000
pub const full_freshness = 1_000_000

pub type Body = Int where 0 <= it <= body_size
pub type Pores = Int where 0 <= it <= pore_size
pub type Freshness = Int where 0 <= it <= full_freshness

// A cell of the specimen starts as :fresh tissue or as a :cavity. Fresh tissue ends up :copied in
// stone, which keeps its texture, or :rotted, which doesn't.
pub type Fabric = sediment | cavity | fresh | copied | rotted

// Mineral can settle in three places: `replica` has taken the place of `tissue`, `filling` has
// grown in what was `hollow`, and `crust` blocks what were `pores`.
pub type Cell {
  pub readonly fabric: Fabric,
  pub readonly freshness: Freshness = 0,
  pub readonly tissue: Body = 0,
  pub readonly replica: Body = 0,
  pub readonly hollow: Body = 0,
  pub readonly filling: Body = 0,
  pub readonly pores: Pores = pore_size,
  pub readonly crust: Pores = 0,
}
  // Mineral only goes where there's room for it.
  claim @tissue + @replica + @hollow + @filling == if @fabric == :sediment { 0 } else { body_size }
  claim @pores + @crust == pore_size
  claim if @fabric == :sediment { @crust == 0 }
  // A cell has its texture in stone only if all of its tissue was replaced before it decayed.
  claim (@fabric == :copied) == (@replica == body_size)
  claim (@fabric == :fresh) == (@tissue > 0)
  claim (@fabric == :fresh or @fabric == :copied) == (@freshness > 0)
  claim if @fabric == :fresh { @tissue + @replica == body_size }
  claim every method { follows(old self, self) }

// What time can never undo. Only fresh tissue changes its fate, and a sealed cell stays sealed.
pub spec fn follows(before: Cell, after: Cell) -> Bool {
  is_settled = after.fabric == before.fabric
    and after.freshness == before.freshness
    and after.replica == before.replica
  after.pores <= before.pores
    and after.freshness <= before.freshness
    and (is_settled or (before.fabric == :fresh and after.fabric is :fresh | :copied | :rotted))
}

pub fn Cell.sediment() -> Cell { Cell { fabric: :sediment } }

pub fn Cell.cavity() -> Cell { Cell { fabric: :cavity, hollow: body_size } }

pub fn Cell.fresh() -> Cell {
  Cell { fabric: :fresh, tissue: body_size, freshness: full_freshness }
}

pub fn Cell.stone(self) -> Size { @replica + @filling + @crust }

pub fn Cell.is_sealed(self) -> Bool { @pores == 0 }

// Whether crystals in a hollow next door have something to grow from.
pub fn Cell.is_solid(self) -> Bool { @tissue == 0 and @hollow == 0 }

// What's left of the tissue when its freshness runs out is gone, and leaves a hollow.
pub fn Cell.decay(edit self, loss: Size) {
  claim if old @fabric == :fresh { @freshness == max(old @freshness - loss, 0) }
  claim (@fabric == :rotted)
    == (old @fabric == :rotted or (old @fabric == :fresh and @freshness == 0))
  claim @stone() == old @stone() and @pores == old @pores

  if @fabric != :fresh { return }
  @freshness = max(@freshness - loss, 0)
  if @freshness == 0 { (@fabric, @hollow, @tissue) = (:rotted, @tissue, 0) }
}

// The amount of mineral in the water outside at which pores crust over at the mineral's own rate.
const brine = 34_000

// Takes some of the mineral that's dissolved in the cell's water, and returns how much. `outside`
// is the micrograms in a cell of the water outside, and `growth` is how fast crystals can grow in
// the cell's hollow.
//
// Copying goes twice as fast in water that's twice as strong, but crusting goes sixteen times as
// fast. That's why strong water seals a specimen before it has soaked through.
pub fn Cell.absorb(
  edit self,
  mineral: Mineral,
  dissolved: Size,
  outside: Size,
  growth: Rate,
) -> Size {
  claim result <= dissolved and @stone() == old @stone() + result
  claim @freshness == old @freshness
  claim @replica == old @replica + min(dissolved * mineral.copies / 1000, old @tissue)

  if @fabric == :sediment { return 0 }
  copied = min(share(dissolved, mineral.copies), @tissue)
  filled = min(share(dissolved - copied, growth), @hollow)

  // The water outside counts for a little too, so that brine seals even the sheltered side.
  wetting = (dissolved * 5 + outside) / 6
  excess = wetting * outside / brine * outside / brine * outside / brine
  blocked = min(share(excess, mineral.crusts), @pores)
  crusted = min(blocked, dissolved - copied - filled)

  (@tissue, @replica) = (@tissue - copied, @replica + copied)
  (@hollow, @filling) = (@hollow - filled, @filling + filled)
  (@pores, @crust) = (@pores - crusted, @crust + crusted)
  if @replica == body_size { @fabric = :copied }
  copied + filled + crusted
}

fn share(amount: Size, rate: Rate) -> Size { amount * rate / 1000 }
