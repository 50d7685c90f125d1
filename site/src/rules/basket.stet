import ./sheet { Grade, Sheet }
import ./units { BasketWeight }

pub type BasketId = distinct Int

// A heavier basket is likely a slip, though a bulk weight can be real.
pub const heaviest_unqueried: BasketWeight = 100

// The basket is heavier than that, and isn't taken until it's sent again as confirmed.
pub data HeavyBasket {}

// Every basket is weighed. Those whose fish are also measured make up the sample.
pub data Basket {
  key id: BasketId,
  sheet: Sheet,
  grade: Grade,
  weight: BasketWeight,
  is_sample: Bool,
}
