import random { Rng }

test "layers go on and come off at the top, and take their heat with them" {
  var mound = Mound.new()
  mound.add(Layer { fill: :dry_leaves, heat: 400 })
  mound.add(Layer { fill: :sand, heat: 40 })
  expect mound.add(Layer { fill: :sand, heat: 40 }) fails :too_high

  for _ in 0..3 { mound.dig() }
  expect mound.dig() fails :nothing_to_dig
  expect mound.books == Books { start: 1920, added: 440, removed: 760 }
}

test "only leaves can be wetted" {
  var mound = Mound.new()
  expect mound.wet(1) fails :not_leaves
  expect mound.wet(each(-1, 6)) fails :no_such_layer
  mound.wet(0)
  expect mound.layers[0] == Layer { fill: :wet_leaves(3), heat: 320 }
}

test "a night's gains and losses go in the books" {
  var mound = Mound.new()
  mound.wet(0)
  mound.pass_night(:cloud)
  expect mound.layers.map(layer => layer.heat) == [340, 320, 320, 320, 320, 280]
  expect mound.books == Books { start: 1920, rot: 20, weather: -40 }
}

// Gives each layer any heat at all, unless it's within `reach` layers of the one that's kept.
pub fn scramble(edit mound: Mound, edit rng: Rng, kept: Int, reach: Int) {
  for at in 0..mound.layers.size {
    if (at - kept).abs() <= reach { continue }
    heat = rng.below(521)
    mound.books.weather += heat - mound.layers[at].heat
    mound.layers[at].heat = heat
  }
}
