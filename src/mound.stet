// The stack of layers, what a keeper can do to it, and the account of its heat.
import ./heat { Heat }
import ./night
import ./refusal { Refusal }
import ./weather { Weather }

// Layers are indexed from the ground up. The core, which nobody can dig, is a bed of leaves and
// the four layers of sand that eggs lie in.
pub const core_height = 5
pub const max_height = 8
pub const nights_wet = 3
pub const starting_heat = 320

pub type Nights = Int where 1 <= it <= nights_wet

// What a layer is made of. Anyone can see this, unlike its heat.
pub type Fill = sand | dry_leaves | wet_leaves(nights_left: Nights)

pub data Layer { fill: Fill, heat: Heat }

// Every way that heat has come into the mound or left it.
pub data Books { start: Int, added: Int = 0, removed: Int = 0, rot: Int = 0, weather: Int = 0 }

pub type Mound { pub readonly layers: List<Layer>, pub readonly books: Books }
  claim core_height <= @layers.size <= max_height
  // **No heat comes from nowhere.**
  claim @layers.sum(layer => layer.heat)
    == @books.start + @books.added - @books.removed + @books.rot + @books.weather

// A mound begins with one layer of sand over its core.
pub fn Mound.new() -> Mound {
  claim result.layers.size == 6 and result.books == Books { start: 6 * 320 }
  claim every at, layer in result.layers {
    layer == Layer { fill: if at == 0 { :dry_leaves } else { :sand }, heat: 320 }
  }

  bed = Layer { fill: :dry_leaves, heat: starting_heat }
  sand = Layer { fill: :sand, heat: starting_heat }
  Mound.of([bed, sand, sand, sand, sand, sand])
}

pub fn Mound.of(take layers: List<Layer>) -> Mound {
  require core_height <= layers.size <= max_height

  Mound { layers, books: Books { start: layers.sum(layer => layer.heat) } }
}

// ## A keeper's work

pub fn Mound.add(edit self, layer: Layer) fails Refusal {
  claim succeeds == (old @layers.size < max_height)
  claim if succeeds {
    @layers == old @layers + [layer]
      and @books == Books { ..old @books, added: old @books.added + layer.heat }
  }

  claim if fails { fails :too_high and identical(self, old self) }

  if @layers.size == max_height { fail Refusal.too_high }
  @layers.push(layer)
  @books.added += layer.heat
}

pub fn Mound.dig(edit self) fails Refusal {
  claim succeeds == (old @layers.size > core_height)
  claim if succeeds {
    @layers == (old @layers)[..old @layers.size - 1]
      and @books
        == Books { ..old @books, removed: old @books.removed + (old @layers)[@layers.size].heat }
  }

  claim if fails { fails :nothing_to_dig and identical(self, old self) }

  if @layers.size == core_height { fail Refusal.nothing_to_dig }
  top = @layers.remove(@layers.size - 1)
  @books.removed += top.heat
}

pub fn Mound.wet(edit self, at: Int) fails Refusal {
  claim succeeds == (0 <= at < old @layers.size and (old @layers)[at].fill is not :sand)
  claim if succeeds { @layers[at].fill == :wet_leaves(nights_wet) }
  claim if fails { identical(self, old self) }
  claim if fails {
    if 0 <= at < @layers.size { fails :not_leaves } else { fails :no_such_layer }
  }

  // Water neither brings heat nor takes it.
  claim @layers.size == old @layers.size and @books == old @books
  claim every i in 0..@layers.size { @layers[i].heat == (old @layers)[i].heat }

  if not 0 <= at < @layers.size { fail Refusal.no_such_layer }
  if @layers[at].fill is :sand { fail Refusal.not_leaves }
  @layers[at].fill = :wet_leaves(nights_wet)
}

// ## Time

pub fn Mound.pass_night(edit self, weather: Weather) {
  spec expected = night.pass(old @layers, weather)
  claim @layers == expected.layers
  claim @books == Books {
    ..old @books,
    rot: old @books.rot + expected.rot,
    weather: old @books.weather + expected.weather,
  }

  outcome = night.pass(@layers, weather)
  @books.rot += outcome.rot
  @books.weather += outcome.weather
  @layers = outcome.layers
}
