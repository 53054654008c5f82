// Compares `expected_worth` and `layer_chances` with their exact values, by a model that multiplies
// and never divides.

import big { Nat }
import layercast { Layer, plan }
import random

// A number in units of 2^-1074. Infinity counts as 2^1024, as it does when an F64 is rounded.
fn units(number: F64) -> Nat {
  fraction = number.bits() % (1 << 52)
  exponent = Int(number.bits() >> 52)
  if exponent == 0 { return Nat.from_u64(fraction) }
  Nat.from_u64(fraction + (1 << 52)).shl(exponent - 1)
}

// The exact quotient, which is in those units, isn't past halfway to either of the F64's neighbors.
fn expect_the_quotient(found: F64, dividend: Nat, divisor: Nat) {
  expect found >= 0.0
  if found > 0.0 {
    below = F64.from_bits(found.bits() - 1)
    expect units(found).add(units(below)).mul(divisor).compare(dividend.shl(1)) <= 0
  }

  if found.is_finite() {
    above = F64.from_bits(found.bits() + 1)
    expect units(found).add(units(above)).mul(divisor).compare(dividend.shl(1)) >= 0
  }
}

fn expect_the_nearest(layers: [Layer], packet_size: Int, chances: [F64]) {
  found = plan(layers, chances.size - 1, packet_size, chances)
  thresholds = found.thresholds()
  var worth = Nat.zero(), all_chances = Nat.zero()
  for count, chance in chances {
    all_chances = all_chances.add(units(chance))
    for at, layer in layers {
      if count >= thresholds[at] { worth = worth.add(units(chance).mul(units(layer.worth))) }
    }
  }

  expect_the_quotient(found.expected_worth, worth, all_chances)
  expect found.layer_chances.size == layers.size
  for at, threshold in thresholds {
    var enough = Nat.zero()
    for chance in chances[threshold..] { enough = enough.add(units(chance)) }
    expect_the_quotient(found.layer_chances[at], enough.mul(units(1.0)), all_chances)
  }
}

// Ranges of an F64's exponent field.
table Magnitude | lowest: Int | highest: Int {
  tiny          | 0           | 2
  ordinary      | 1_015       | 1_030
  huge          | 2_044       | 2_046
  mixed         | 0           | 2_046
}

fn random_weight(edit rng: random.Rng, magnitude: Magnitude) -> F64 {
  exponent = magnitude.lowest + rng.below(magnitude.highest - magnitude.lowest + 1)
  F64.from_bits(u64((exponent << 52) + 1 + rng.below((1 << 52) - 1)))
}

test "the expected worth and each layer's chance are the F64s nearest to the exact ones" (
  seed: u64,
) {
  var rng = random.new(seed)
  for of_worths in Magnitude.all {
    for of_chances in Magnitude.all {
      layers = List.filled_by(rng.below(5), _ => Layer {
        bytes: "twelve bytes",
        worth: if rng.below(4) == 0 { 0.0 } else { random_weight(edit rng, of_worths) },
      })

      count = 1 + rng.below(12)
      var chances = List.filled(count + 1, 0.0)
      for _ in 0..count {
        chances[rng.below(count + 1)] = random_weight(edit rng, of_chances)
      }

      packet_size = 19 + layers.size * (6 + 12.ceil_div(count)) + rng.below(12)
      expect_the_nearest(layers, packet_size, chances)
    }
  }
}
