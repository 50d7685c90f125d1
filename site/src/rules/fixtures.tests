import ./species { Species, preset }
import ./units { Length, Measurement, Weight }

// Its weights are easy to work out by hand: 10 g at 10 cm, 80 g at 20 cm and 270 g at 30 cm.
pub fn cubefish() -> Species { preset("Cubefish", :one_cm, 0.01, 3.0, 80) }

pub fn sized(length: Length, weight: Weight) -> Measurement { Measurement { length, weight } }
