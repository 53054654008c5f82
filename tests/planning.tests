import layercast { Layer, plan, plan_leading }
import random

const twelve = "twelve bytes"
const two_layer_overhead = 31

fn two_layers(first: F64, second: F64) -> List<Layer> {
  [Layer { bytes: twelve, worth: first }, Layer { bytes: twelve, worth: second }]
}

test "a plan has each layer's threshold and chance, and the expected worth" {
  found = plan(two_layers(100.0, 1.0), 4, two_layer_overhead + 15, [0.0, 0.25, 0.25, 0.25, 0.25])
  expect found.thresholds() == [1, 4] and found.expected_worth == 100.25
  expect found.layer_chances == [1.0, 0.25]
}

test "a layer that's sure to be restored is expected to be worth just its worth" {
  worth = each(1.0, F64.max_value())
  count = each(9, 11, 20)
  chances = [0.0] + List.filled(count, 1.0)
  expect plan([Layer { bytes: twelve, worth }], count, 99, chances).expected_worth == worth
}

test "a small chance of a large worth isn't lost from the expected worth" {
  expect plan(two_layers(1e300, 0.0), 1, 99, [1e300, 1e-300]).expected_worth == 1e-300
}

test "the chances may be counts, and the worths may be in any unit" {
  unit = each(1.0, 1e-300, 1e300)
  found =
    plan(two_layers(100.0 * unit, unit), 4, two_layer_overhead + 15, [0.0, 7.0, 7.0, 7.0, 7.0])
  expect found.thresholds() == [1, 4]
}

test "spare room lowers thresholds, even where the forecast or the worth says that it's no use" {
  worth = each(0.0, 1.0)
  chances = each([0.0, 0.0, 0.0, 0.0, 1.0], [1.0, 0.0, 0.0, 0.0, 0.0])
  expect plan(two_layers(worth, worth), 4, two_layer_overhead + 12, chances).thresholds() == [2, 2]
  expect plan(two_layers(1.0, worth), 4, 1 << 50, chances).thresholds() == [1, 1]
}

test "a tie goes to the plan that does best if every count is equally likely" {
  // [1, 4] and [2, 2] are both worth 1 unit. If all counts were equal, they'd be worth 1.6 and 3.
  unit = each(1.0, 0.1, 3e-300, 5e-324, 7e300)
  chance = each(1.0, 0.2, 3e-300, 5e-324, 7e300)
  zeros = List.filled(24, u8(0))
  layers = [Layer { bytes: zeros[..11], worth: unit }, Layer { bytes: zeros, worth: 4.0 * unit }]
  chances = [each(0.0, 1.0, 1e308), 4.0 * chance, 0.0, chance, 0.0]
  expect plan(layers, 4, 49, chances).thresholds() == [2, 2]
}

test "a full tie goes to the fewer bytes, and then to the lower last threshold" {
  // [1, 3] and [2, 2] are both worth 1. They take 36 and 37 bytes, or with the shorter layer 35
  // each.
  (size, packet_size, first, second) = each((9, 37, 1, 3), (5, 35, 2, 2))
  layers = [Layer { bytes: twelve[..2], worth: 1.0 }, Layer { bytes: twelve[..size], worth: 1.0 }]
  expect plan(layers, 3, packet_size, List.filled(4, 1.0)).thresholds() == [first, second]
}

test "the smallest gain in expected worth comes before the rule for ties" {
  zeros = List.filled(24, u8(0))
  layers = [
    Layer { bytes: zeros[..11], worth: each(1.0, 5e-324) },
    Layer { bytes: zeros, worth: each(4.0, 1e300) },
  ]
  chances = [0.0, each(1e-20, 5e-324), 0.0, 0.0, each(1.0, 1e300)]
  expect plan(layers, 4, 49, chances).thresholds() == [1, 4]
}

test "an empty layer needs no more packets than the one before it" {
  empty = Layer { bytes: "", worth: 1.0 }
  layers = [empty, Layer { bytes: twelve, worth: 1.0 }, empty]
  expect plan(layers, 4, 37 + 4, layercast.independent_loss(4, 0.5)).thresholds() == [1, 3, 3]
}

test "layers that don't fit are refused, with the size that they need" {
  chances = layercast.independent_loss(5, 0.5)
  size = each(Int.min_value(), 0, 36)
  expect plan(two_layers(1.0, 1.0), 5, size, chances) fails :needs_packet_size(37)
  expect plan(two_layers(1.0, 1.0), 5, 37, chances).thresholds() == [4, 4]
}

test "a refusal's message says what would fit" {
  problem: layercast.PlanError = :needs_packet_size(37)
  expect "{problem}" == "the layers don't fit: the packets would need 37 bytes each"
}

test "a bad number is refused, by its position" {
  bad = each(-0.1, F64.infinity(), 0.0 / 0.0)
  expect plan(two_layers(1.0, bad), 1, 99, [0.5, 0.5]) fails :bad_worth(1)
  expect plan(two_layers(1.0, 1.0), 1, 99, [bad, 0.5]) fails :bad_chance(0)
}

test "other bad requests are refused" {
  layers = two_layers(1.0, 1.0)
  expect plan(layers, 0, 99, [1.0]) fails :bad_packet_count
  expect plan(layers, 65_536, 99, [1.0]) fails :bad_packet_count
  expect plan(layers, 2, 99, [0.5, 0.5]) fails :wrong_number_of_chances
  expect plan(layers, 1, 99, [0.0, 0.0]) fails :all_chances_zero
  expect plan(layers, 1, Int.max_value(), [0.5, 0.5]) fails :packet_too_large
  expect plan(List.filled(65_536, layers[0]), 1, 1 << 30, [0.5, 0.5]) fails :too_many_layers
}

// Returns the plan's thresholds, or the error's message.
fn answer(layers: [Layer], count: Int, size: Int, chances: [F64], required: Int) -> Text {
  found = plan_leading(layers, count, size, chances, required) catch problem { return "{problem}" }
  "{found.thresholds()}"
}

test "a request with several faults is refused for the first of them" {
  var layers = two_layers(1.0, -1.0)
  layers[0].limit = 0
  expect answer(layers, 0, 0, [-1.0, 1.0], 3) == "the packet count must be from 1 to 65535"
  expect answer(layers, 2, 0, [-1.0, 1.0], 3)
    == "there must be a chance for each count from 0 to the packet count"
  expect answer(layers, 2, 0, [0.0, -1.0, 0.0], 3)
    == "the chance of 1 packets is negative or isn't finite"
  expect answer(layers, 2, 0, [0.0, 0.0, 0.0], 3) == "the chances are all 0"

  even = [1.0, 1.0, 1.0]
  expect answer(layers, 2, 0, even, 3) == "the worth of layer 1 is negative or isn't finite"
  layers[1].worth = 1.0
  expect answer(layers, 2, 0, even, 3) == "the limit of layer 0 is less than 1 packet"
  layers[0].limit = 1
  expect answer(layers, 2, each(0, Int.max_value()), even, 3)
    == "the number of layers required must be from 0 to all of them"
  expect answer(layers, 2, 0, even, 2)
    == "the layers don't fit: the packets would need 49 bytes each"
  expect answer(layers, 2, 49, even, 2) == "[1, 2]"
}

// The spec's expected worth: for each count of packets, the worth of the layers that it restores.
fn model_worth(layers: [Layer], thresholds: [Int], chances: [F64]) -> F64 {
  var worth = 0.0, total = 0.0
  for count, chance in chances {
    total += chance
    for at, layer in layers {
      if count >= thresholds[at] { worth += chance * layer.worth }
    }
  }

  worth / total
}

fn model_fits(layers: [Layer], thresholds: [Int], packet_size: Int) -> Bool {
  var used = 19
  for at, layer in layers {
    used += 6 + (layer.bytes.size + thresholds[at] - 1) / thresholds[at]
  }

  used <= packet_size
}

test "no ordered plan that fits is worth more" (seed: u64) {
  var rng = random.new(seed)
  zeros = List.filled(60, u8(0))
  layers = List.filled_by(3, _ => Layer { bytes: zeros[..rng.below(61)], worth: rng.float() })
  chances =
    List.filled_by(7, count => if count == 3 or rng.below(3) > 0 { rng.float() } else { 0.0 })
  packet_size = 67 + rng.below(40)

  found = plan(layers, 6, packet_size, chances)
  worth = model_worth(layers, found.thresholds(), chances)
  expect found.thresholds().is_sorted() and model_fits(layers, found.thresholds(), packet_size)
  expect (found.expected_worth - worth).abs() < 1e-14
  for a in 1..=6 {
    for b in a..=6 {
      for c in b..=6 {
        if not model_fits(layers, [a, b, c], packet_size) { continue }
        expect model_worth(layers, [a, b, c], chances) <= worth + 1e-14
      }
    }
  }
}
