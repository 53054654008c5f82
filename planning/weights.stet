// Turns worths and chances into whole numbers, with no rounding. Any rounding would decide ties by
// accident, and would lose a small weight beside a large one.

import big { Nat }

pub fn is_weight(number: F64) -> Bool { number.is_finite() and number >= 0.0 }

// A weight's exact value, as IEEE 754 defines it, in units of the smallest F64, which is 2^-1074.
pub spec fn exact(weight: F64) -> Int {
  claim result >= 0

  fraction = Int(weight.bits()) % (1 << 52)
  exponent = Int(weight.bits()) / (1 << 52) % 2_048
  if exponent == 0 { fraction } else { (fraction + (1 << 52)) * 2.power(exponent - 1) }
}

// Numbers in just the same proportions as some weights. They count in units of 2^`exponent` times
// the smallest F64, which keeps them as short as they can be.
pub data Scaled { numbers: List<Nat>, exponent: Size }

pub fn scaled(weights: [F64]) -> Scaled {
  claim result.numbers.size == weights.size
  claim every at, weight in weights {
    result.numbers[at].value() * 2.power(result.exponent) == exact(weight)
  }

  parts = weights.map(split)
  exponent = parts.map(part => part.exponent).min() else 0
  var numbers = List<Nat>()
  for at, part in parts {
    invariant every done in 0..at {
      numbers[done].value() * 2.power(exponent) == exact(weights[done])
    }

    numbers.push(in_units(part, exponent))
  }

  Scaled { numbers, exponent }
}

type Binary { digits: u64, exponent: Size }

// Any exponent would do for 0. This one is above all others, so that it never sets the unit.
const exponent_of_zero = 4_096

fn split(weight: F64) -> Binary {
  claim result.digits * 2.power(result.exponent) == exact(weight)

  fraction = weight.bits() % (1 << 52)
  exponent = Int(weight.bits() / (1 << 52) % 2_048)
  if exponent == 0 { shortest(fraction, 0) } else { shortest(fraction + (1 << 52), exponent - 1) }
}

fn shortest(digits: u64, exponent: Size) -> Binary {
  require exponent < 2_048

  claim result.digits * 2.power(result.exponent) == digits * 2.power(exponent)

  if digits == 0 { return Binary { digits, exponent: exponent_of_zero } }

  zeros = digits.trailing_zeros()
  prove (digits >> zeros) * 2.power(zeros) == digits
  proof power_of_sum(2, exponent, zeros)
  Binary { digits: digits >> zeros, exponent: exponent + zeros }
}

fn in_units(number: Binary, exponent: Size) -> Nat {
  require exponent <= number.exponent

  claim result.value() * 2.power(exponent) == number.digits * 2.power(number.exponent)

  proof power_of_sum(2, number.exponent - exponent, exponent)
  proof powers_agree(number.exponent - exponent)
  Nat.from_u64(number.digits).shl(number.exponent - exponent)
}

proof fn powers_agree(n: Size) { claim big.power(2, n) == 2.power(n) }
