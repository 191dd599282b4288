// Four numbers for each cell of the grid, kept on the GPU for shaders to read smoothly.
import gpu
import graphics as g
import shading { Rgba, Vec2, floor, vec2 }
import ./grid { Place }

const size = vec2(F32(grid.width), F32(grid.height))

pub type Field { texture: g.Texture }

pub fn Field.new() -> Field {
  Field { texture: g.create_writable_texture(grid.width, grid.height) }
}

pub fn Field.write(self, value_at: fn(Place) -> Rgba) {
  values = gpu.Buffer.of(List.filled_by(grid.count, at => value_at(at)))
  @texture.fill((x, y) => values.items().get(y *% grid.width +% x))
}

// Blends the four nearest cells. Past an edge of the grid, the last cell goes on for ever.
pub fn Field.near(self, at: Vec2) -> Rgba { @texture.sample(at / size) }

// Blends the sixteen nearest along a cubic curve, which leaves no trace of the grid. Each of the
// four samples is placed so that the GPU's own blending weighs four of those cells.
pub fn Field.smooth(self, at: Vec2) -> Rgba {
  corner = (at - vec2(0.5, 0.5)).map(floor) + vec2(0.5, 0.5)
  (across, down) = (taps(at.x - corner.x), taps(at.y - corner.y))
  top = @near(corner + vec2(across.low, down.low))
    .mix(@near(corner + vec2(across.high, down.low)), across.weight)
  bottom = @near(corner + vec2(across.low, down.high))
    .mix(@near(corner + vec2(across.high, down.high)), across.weight)
  top.mix(bottom, down.weight)
}

// Where to take two samples along one axis, and the weight of the second.
data Taps { low: F32, high: F32, weight: F32 }

fn taps(t: F32) -> Taps {
  (first, last) = ((1 - t).powi(3) / 6, t.powi(3) / 6)
  second = t.powi(3) / 2 - t * t + 2.0 / 3.0
  weight = 1 - first - second
  Taps { low: second / (first + second) - 1, high: last / weight + 1, weight }
}
