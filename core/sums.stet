// Adds up 128-bit numbers exactly, so that a sum which fits is found whatever order they come in.

const base: i128 = 1 << 64

pub data Sum { high: i128 = 0, low: u64 = 0 }

pub spec fn Sum.value(self) -> Int { @high * base + @low }

pub fn Sum.of(number: i128) -> Sum {
  claim result.value() == number

  high = number >> 64
  Sum { high, low: u64(number - high * base) }
}

// Returns none if the sum is beyond 2^190 or so, which takes more numbers than a list can hold.
pub fn Sum.plus(self, other: Sum) -> Sum? {
  claim if result is some(sum) { sum.value() == @value() + other.value() }
  claim if @value().abs() < 1 << 189 and other.value().abs() < 1 << 189 { result is not none }

  lows = Sum.of(i128(@low) + i128(other.low))
  highs = try @high.checked_add(other.high)
  Sum { high: try highs.checked_add(lows.high), low: lows.low }
}

// Returns none if it doesn't fit.
pub fn Sum.to_i128(self) -> i128? {
  claim if fits(@value()) { result is some(number) and number == @value() } else { result is none }

  i128(try Int.of(@high)) * base + i128(@low)
}

pub spec fn fits(number: Int) -> Bool { i128.min_value() <= number <= i128.max_value() }
