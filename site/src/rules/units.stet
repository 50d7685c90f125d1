// The quantities that are read off the measuring board and the scales. They're exact decimals, so
// what's typed is what's kept. Their limits are far beyond any real catch, since an unlikely
// reading should be queried and not refused.

pub type Centimeters = Decimal(1)
pub type Grams = Decimal(1)
pub type Kilograms = Decimal(3)

pub type Length = Centimeters where 0 < it < 1000, "Enter a length from 0.1 to 999.9 cm."
pub type Weight = Grams where 0 < it <= 2_000_000, "Enter a weight from 0.1 to 2,000,000 g."

pub type BasketWeight = Kilograms
  where 0 < it <= 100_000, "Enter a weight from 0.001 to 100,000 kg."

// A weight is only ever one that the technician entered. A fish that wasn't weighed has none.
pub data Measurement { length: Length, weight: Weight? }
