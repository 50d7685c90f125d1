import ./sheet { Grade, Sheet }
import ./units { BasketWeight }

pub type BasketId = distinct Int

// Every basket is weighed. Those whose fish are also measured make up the sample.
pub data Basket {
  key id: BasketId,
  sheet: Sheet,
  grade: Grade,
  weight: BasketWeight,
  is_sample: Bool,
}
