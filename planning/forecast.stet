// What a finished plan is likely to give: its expected worth, and each layer's chance. This only
// reports on a plan, and has no part in choosing one.

import big { Nat }
import ../packets/layout { PacketCount }
import ./weights

// The worths and chances in whole numbers, so that nothing is rounded until the end.
pub type Forecast {
  worths: weights.Scaled,
  at_least: List<Nat>,  // The weight of getting at least so many packets, from 0 to all of them.
}

// What `worth` returns.
spec fn Forecast.worth_of(self, thresholds: [PacketCount]) -> Int {
  last = thresholds.size - 1
  if not (0 <= last < @worths.numbers.size and thresholds[last] <= @at_least.size) { return 0 }
  weight = @at_least.get(thresholds[last])?.value() else 0
  @worth_of(thresholds[..last]) + @worths.numbers[last].value() * weight
}

pub spec fn Forecast.has_sizes(self, layer_count: Int, packet_count: Int) -> Bool {
  @worths.numbers.size == layer_count and @at_least.size == packet_count + 1
}

pub fn Forecast.new(worths: [F64], chances: [F64]) -> Forecast {
  require chances.any(chance => chance != 0.0)

  claim result.has_sizes(worths.size, chances.size - 1)

  Forecast { worths: weights.scaled(worths), at_least: sums_from(weights.scaled(chances).numbers) }
}

// Returns a plan's exact expected worth, in a unit that's the same for all plans.
fn Forecast.worth(self, thresholds: [PacketCount]) -> Nat {
  claim result.value() == @worth_of(thresholds)

  var sum = Nat.zero()
  for at, threshold in thresholds { sum = sum.add(@worths.numbers[at].mul(@at_least[threshold])) }

  sum
}

// Returns the F64 nearest to a plan's exact expected worth, or infinity if that's too large.
pub fn Forecast.mean_worth(self, thresholds: [PacketCount]) -> F64 {
  // The chances' unit cancels out, and the worths' is 2^(exponent - 1074).
  nearest_quotient(@worth(thresholds).shl(@worths.exponent), @at_least[0].shl(1_074))
}

// For each layer, returns the F64 nearest to the exact chance that it's restored. That's 0 for
// those after the last threshold.
pub fn Forecast.layer_chances(self, thresholds: [PacketCount]) -> List<F64> {
  claim result.size == @worths.numbers.size
  claim every at in thresholds.size..result.size { result[at] == 0.0 }

  var chances = List.filled(@worths.numbers.size, 0.0)
  for at, threshold in thresholds {
    // Dividing is slow, and thousands of layers may share a threshold.
    chances[at] = if at > 0 and threshold == thresholds[at - 1] {
      chances[at - 1]
    } else {
      nearest_quotient(@at_least[threshold], @at_least[0])
    }
  }

  chances
}

// Returns infinity if the quotient is too large for an F64.
fn nearest_quotient(dividend: Nat, divisor: Nat) -> F64 {
  dividend.to_integer().divide_to_float(divisor.to_integer()) else F64.infinity()
}

// For each position, returns the sum of the numbers from there on.
fn sums_from(numbers: [Nat]) -> List<Nat> {
  spec values = numbers.map(number => number.value())

  claim result.size == numbers.size
  claim every at, sum in result { sum.value() == values[at..].sum() }

  var sums = List.filled(numbers.size, Nat.zero()), sum = Nat.zero()
  for at, number in reverse numbers {
    invariant sum.value() == values[at..].sum()

    sum = sum.add(number)
    sums[at] = sum
  }

  sums
}
