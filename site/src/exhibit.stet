// The whole exhibit, apart from its picture. It runs on the CPU, so it outlasts a lost GPU.
import shading { Vec2 }
import ./bed { Sediment }
import ./burial { Burial }
import ./specimen { Specimen }

pub const steps_per_second = 60

// `at` is in cells.
pub data Pointer { at: Vec2, is_pressed: Bool }

// All that the panel's controls can ask for.
pub type Order = start(Specimen) | choose_sediment(Sediment) | flood

// `visit` counts the specimens that came before this one.
pub type Exhibit {
  pub readonly visit: Int,
  pub readonly specimen: Specimen,
  pub readonly burial: Burial,
  pub readonly sediment: Sediment = :sand,
}

pub fn Exhibit.new(specimen: Specimen, visit: Int = 0) -> Exhibit {
  Exhibit { visit, specimen, burial: Burial(specimen, visit) }
}

pub fn Exhibit.obey(edit self, order: Order) {
  match order {
    :start(specimen) => self = Exhibit(specimen, visit: @visit + 1)
    :choose_sediment(sediment) => @sediment = sediment
    :flood => @burial.send_flood(@sediment)
  }
}

pub fn Exhibit.step(edit self, pointer: Pointer?) {
  pressed_at = if pointer is some(seen) and seen.is_pressed { seen.at } else { none }
  @burial.step(@sediment, pressed_at?.x)
}
