// Division by a number that stays the same, as a multiplication, which takes a third as long.

pub type Divisor { number: Int, reciprocal: u64, exact_below: Int }

pub fn Divisor.new(number: Int) -> Divisor {
  require number > 2

  // The reciprocal is too large by at most 2^-64. Under `exact_below`, that adds less than
  // 1/number to a quotient, so it can't reach the next whole number.
  below = u64.max_value() / u64(number)
  Divisor { number, reciprocal: below + 1, exact_below: Int(below) }
}

pub inline fn Divisor.into(self, dividend: Size) -> Int {
  if dividend >= @exact_below { return dividend / @number }
  Int(u64(dividend).mul_high(@reciprocal))
}

test "it divides exactly, on both sides of a multiple" (dividend: Size, small: u16, scale: u8) {
  number = 3 + Int(small) * scale
  near =
    each(dividend, dividend >> 16, min(Divisor(number).exact_below, 1 << 55)).round_down(number)
  for n in [max(near - 1, 0), near, dividend] { expect Divisor(number).into(n) == n / number }
}
