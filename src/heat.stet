// Heat is counted in whole units. Layers are all alike in size, and one unit warms a layer by a
// tenth of a degree Celsius, so a layer's heat is also its temperature.
pub type Heat = Int where 0 <= it <= 520

pub fn degrees(heat: Heat) -> Text { "{heat / 10}.{heat % 10}" }

expect degrees(0) == "0.0" and degrees(327) == "32.7"
