// One egg, and what it has been through.
import ./heat { Heat }
import ./mound { Mound, core_height }

pub const coolest = 320
pub const warmest = 360
pub const days_to_hatch = 16

// The sand of the core, which can't be dug away.
pub type EggLayer = Int where 1 <= it < core_height

pub type Egg {
  pub readonly layer: EggLayer,
  pub readonly history: List<Heat> = [],  // Its layer's heat at the end of each day.
  pub readonly growth: Size = 0,
}
  // **An egg grows on the days that were in range,** and on no others.
  claim @growth == @history.count(heat => 320 <= heat <= 360)

pub fn Egg.new(layer: EggLayer) -> Egg { Egg { layer } }

// Lays an egg for each keeper, shallowest first. Two or more always include both extremes, so that
// what suits one keeper doesn't simply suit them all.
pub fn lay(keepers: Int) -> List<Egg> {
  require 1 <= keepers <= 4

  claim result.size == keepers
  claim every i in 0..keepers { result[i].history.is_empty() }
  claim every i in 1..keepers { result[i].layer < result[i - 1].layer }
  claim if keepers > 1 { result[0].layer == 4 and result[keepers - 1].layer == 1 }

  match keepers {
    1 => [Egg(3)]
    2 => [Egg(4), Egg(1)]
    3 => [Egg(4), Egg(3), Egg(1)]
    else => [Egg(4), Egg(3), Egg(2), Egg(1)]
  }
}

pub fn is_in_range(heat: Heat) -> Bool { coolest <= heat <= warmest }

pub fn Egg.feel(self, mound: Mound) -> Heat { mound.layers[@layer].heat }

pub fn Egg.end_day(edit self, mound: Mound) {
  claim @layer == old @layer and @history == old @history + [mound.layers[@layer].heat]

  heat = @feel(mound)
  @history.push(heat)
  if is_in_range(heat) { @growth += 1 }
}

pub fn Egg.hatches(self) -> Bool {
  claim result == (@history.count(heat => 320 <= heat <= 360) >= 16)

  @growth >= days_to_hatch
}
