// The ground is a grid of cells, which are numbered in rows from the top left.
pub const width = 144
pub const height = 96
pub const count = width * height

pub type Place = Int where 0 <= it < count

pub fn place(x: Int, y: Int) -> Place { y * width + x }

pub fn column(at: Place) -> Int { at % width }

pub fn row(at: Place) -> Int { at / width }

// The cells that share a side with this one. At an edge, the cell stands in for the missing one.
pub fn neighbors(at: Place) -> [Place; 4] {
  [
    if column(at) > 0 { at - 1 } else { at },
    if column(at) < width - 1 { at + 1 } else { at },
    if at >= width { at - width } else { at },
    if at < count - width { at + width } else { at },
  ]
}

expect neighbors(place(3, 2)) == [place(2, 2), place(4, 2), place(3, 1), place(3, 3)]
expect neighbors(0) == [0, 1, 0, width]
expect neighbors(count - 1) == [count - 2, count - 1, count - 1 - width, count - 1]
