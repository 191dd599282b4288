// The whole exhibit, apart from its picture. It runs on the CPU, so it outlasts a lost GPU.
import shading { Vec2 }
import ./bed { Sediment }
import ./burial { Burial }
import ./specimen { Specimen }

pub const steps_per_second = 60

// `at` is in cells.
pub data Pointer { at: Vec2, is_pressed: Bool }

pub type Exhibit {
  pub readonly specimen: Specimen,
  pub readonly burial: Burial,
  pub readonly sediment: Sediment = :sand,
}

pub fn Exhibit.new(specimen: Specimen, seed: Int) -> Exhibit {
  Exhibit { specimen, burial: Burial(specimen, seed) }
}

pub fn Exhibit.step(edit self, pointer: Pointer?) {
  @burial.step(@sediment, if pointer is some(seen) and seen.is_pressed { seen.at.x } else { none })
}
