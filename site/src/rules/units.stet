// Time is planned in whole hours, and money is counted in whole cents.
import time { YearMonth }

pub const hours_in_longest_month = 31 * 24
pub const longest_block = 40
pub const max_price = 10_000_000_00

pub type Hours = Int where 0 <= it <= hours_in_longest_month, "Use whole hours, from 0 to 744."
pub type SomeHours = Int where 1 <= it <= hours_in_longest_month, "Use whole hours, from 1 to 744."
pub type Block = Int where 1 <= it <= longest_block, "Use whole hours, from 1 to 40."
pub type Days = Int where 0 <= it <= 365, "Use whole days, from 0 to 365."
pub type Percent = Int where 0 <= it <= 100, "Use a whole number from 0 to 100."

// A month whose payments can be dated. They may take two years, and the calendar ends with 9999.
pub type Period = YearMonth where it.year <= 9997

pub type Cents = Int

// A rate or a fee, in cents.
pub type Price = Int where 0 <= it <= max_price

pub spec fn is_rounded(quotient: Int, amount: Int, parts: Int) -> Bool {
  -parts < 2 * (quotient * parts - amount) <= parts
}

// Divides to the nearest whole number, and rounds a half up.
pub fn divide_rounded(amount: Int, parts: Int) -> Int {
  require parts > 0
  claim is_rounded(result, amount, parts)

  (2 * amount + parts).floor_div(2 * parts)
}

expect divide_rounded(10, 4) == 3 and divide_rounded(10, 3) == 3 and divide_rounded(0, 7) == 0
