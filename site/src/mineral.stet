// The minerals that groundwater can carry, and how each one behaves in a buried thing.

// A rate, in thousandths.
pub type Rate = Int where 0 <= it <= 1000

// `copies` is how readily it takes the place of tissue, and `crusts` how readily it blocks pores.
// `preserves` is how much it holds back decay while it's in the water.
pub table Mineral | title: Str  | copies: Rate | crusts: Rate | preserves: Rate {
  silica          | "Silica"    | 22           | 60           | 0
  calcite         | "Calcite"   | 60           | 170          | 0
  iron            | "Iron"      | 40           | 110          | 0
  copper          | "Copper"    | 14           | 130          | 600
  manganese       | "Manganese" | 30           | 90           | 200
}

pub const mineral_count = 5

expect Mineral.all.size == mineral_count
