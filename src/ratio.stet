// Exact rates and shares. This is the only place where a piece's amounts are rounded.

// A count of a currency's smallest unit, such as cents, yen or fils.
pub type Amount = Int where 0 <= it

pub data Ratio { numerator: Int, denominator: Int } where 0 <= numerator and 1 <= denominator

// A share from 0% to 100%.
pub type Millionths = Int where 0 <= it <= million

pub const million = 1_000_000

// Whether `whole` is the whole number nearest to numerator / denominator, with halves going up.
pub spec fn is_nearest(whole: Int, numerator: Int, denominator: Int) -> Bool {
  -denominator < 2 * (whole * denominator - numerator) <= denominator
}

// Returns none if the result is too large for an Amount.
pub fn Ratio.times(self, amount: Amount) -> Amount? {
  claim if result is some(scaled) { is_nearest(scaled, amount * @numerator, @denominator) }
  claim (result is none) == (2 * amount * @numerator >= (2 * Int.max_value() + 1) * @denominator)

  Amount.of(try amount.mul_div(@numerator, @denominator, :half_up))
}

pub fn share_of(amount: Amount, share: Millionths) -> Amount {
  claim is_nearest(result, amount * share, 1_000_000)
  claim result <= amount

  amount.mul_div(share, million, :half_up) else never
}

expect Ratio { numerator: 1, denominator: 2 }.times(5) == 3
expect Ratio { numerator: 1, denominator: 3 }.times(4) == 1
expect Ratio { numerator: 7, denominator: 7 }.times(Int.max_value()) == Int.max_value()
expect Ratio { numerator: 8, denominator: 7 }.times(Int.max_value()) is none
expect share_of(2745, 100_000) == 275
expect share_of(2744, 100_000) == 274
