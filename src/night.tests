fn sand(heat: Heat) -> Layer { Layer { fill: :sand, heat } }

fn dry(heat: Heat) -> Layer { Layer { fill: :dry_leaves, heat } }

fn wet(nights: mound.Nights, heat: Heat) -> Layer { Layer { fill: :wet_leaves(nights), heat } }

test "a night worked by hand" {
  // 30 units rise from the leaves, and 40 from the sand. The top then gains 40% of 400 - 240.
  expect pass([wet(2, 400), sand(300), sand(200)], :sun)
    == Night { layers: [wet(1, 390), sand(290), sand(304)], rot: 20, weather: 64 }
}

test "a part of a unit stays where it is, in either direction" {
  expect conduct([sand(302), sand(300), sand(302)]) == [sand(302), sand(300), sand(302)]
  expect conduct([sand(303), sand(300), sand(303)]) == [sand(302), sand(302), sand(302)]
}

test "leaves rot for three nights, and then make nothing" {
  var layers: List<Layer> = [wet(3, 320), sand(320)], gains = List<Int>()
  for _ in 0..5 {
    night = pass(layers, :rain)
    gains.push(night.rot)
    layers = night.layers
  }

  expect gains == [20, 20, 20, 0, 0]
}

test "leaves that are too hot dry out without rotting" {
  expect rot(wet(1, 499)) == dry(519)
  expect rot(wet(1, 500)) == dry(500)
}

test "rain wets only leaves on top, which keep out most of the cold" {
  expect pass([dry(360), dry(360)], :rain).layers == [dry(360), wet(3, 340)]
  expect pass([dry(360), sand(360)], :rain).layers == [dry(360), sand(280)]
}

test "hot sand on top is felt three layers down on the third morning" {
  var with_hot: List<Layer> = [sand(320), sand(320), sand(320), sand(480)]
  var felt = List<Heat>()
  for _ in 0..3 {
    with_hot = pass(with_hot, :sun).layers
    felt.push(with_hot[0].heat)
  }

  expect felt == [320, 320, 330]
}
