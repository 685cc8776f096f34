// Rounds amounts to a chosen number of decimal places.

import ./scoring { Amount }

// Errors are measured to this many decimal places.
pub const all_places = 3

pub type Places = Int where 0 <= it <= all_places

// Returns how many thousandths make one in the last place.
pub table step_of(places: Places) -> Int {
  0    => 1000
  1    => 100
  2    => 10
  else => 1
}

// Returns the amount with that many places that's nearest to `thousandths / divisor`. Halves go up.
pub fn rounded(thousandths: i128, divisor: Size, places: Places) -> Amount {
  require divisor > 0
  claim is_rounded(result, thousandths, divisor, places)

  step = step_of(places)
  scaled_step = i128(divisor) * step
  Amount.units(Int((thousandths + scaled_step / 2).floor_div(scaled_step)) * step)
}

// Says that any digits after that many places are zeros.
pub spec fn has_places(thousandths: Int, places: Places) -> Bool {
  (places >= 3 or thousandths % 10 == 0)
    and (places >= 2 or thousandths % 100 == 0)
    and (places >= 1 or thousandths % 1000 == 0)
}

// Says that `amount` is `thousandths / divisor` to that many places, with halves rounded up.
pub spec fn is_rounded(amount: Amount, thousandths: Int, divisor: Int, places: Places) -> Bool {
  twice_gain = 2 * (amount.units * divisor - thousandths)
  has_places(amount.units, places) and match places {
    0 => -1000 * divisor < twice_gain <= 1000 * divisor
    1 => -100 * divisor < twice_gain <= 100 * divisor
    2 => -10 * divisor < twice_gain <= 10 * divisor
    else => -divisor < twice_gain <= divisor
  }
}

pub proof fn rounds_one_way(a: Amount, b: Amount, thousandths: Int, divisor: Int, places: Places) {
  require is_rounded(a, thousandths, divisor, places)
  require is_rounded(b, thousandths, divisor, places)
  claim a == b
}
