// What one Enter at the board records.
import ../rules/pile { Count, Pile }
import ../rules/units { Measurement }

pub type NewFish = single(Measurement) | pile(Pile)

pub fn NewFish.measurement(self) -> Measurement {
  match self {
    :single(measurement) => measurement
    :pile(pile) => pile.measurement()
  }
}

pub fn NewFish.count(self) -> Count {
  if self is :pile(pile) { pile.count } else { 1 }
}
