// Compares `plan` with every rival plan, by a model that works from the rules' words and calls
// nothing of the package's. Its weights are whole numbers, so it needs no tolerance.

import layercast { Layer, plan }
import random

data Request { sizes: List<Int>, worths: List<Int>, chances: List<Int>, packet_size: Int }

fn Request.packet_count(self) -> Int { @chances.size - 1 }

fn Request.packet_size_for(self, thresholds: [Int]) -> Int {
  symbol = if @packet_count() > 256 { 2 } else { 1 }
  var bytes = 19
  for at, size in @sizes { bytes += 6 + size.ceil_div(thresholds[at] * symbol) * symbol }
  bytes
}

// For each count of packets, the worth of the layers that it restores, times that count's chance.
fn Request.worth(self, thresholds: [Int], chances: [Int]) -> i128 {
  var worth: i128 = 0
  for count, chance in chances {
    for at, threshold in thresholds {
      if count >= threshold { worth += i128(chance) * @worths[at] }
    }
  }

  worth
}

fn Request.rank(self, thresholds: [Int]) -> (i128, i128, Int) {
  even = List.filled(@chances.size, 1)
  (@worth(thresholds, @chances), @worth(thresholds, even), -thresholds.sum())
}

fn ordered_thresholds(layer_count: Int, packet_count: Int) -> List<List<Int>> {
  if layer_count == 0 { return [List<Int>()] }

  var all = List<List<Int>>()
  for earlier in ordered_thresholds(layer_count - 1, packet_count) {
    for threshold in (earlier.last() else 1)..=packet_count { all.push(earlier + [threshold]) }
  }

  all
}

// `plan` gets each weight times 2^exponent, which is exact.
fn expect_the_best(request: Request, exponent: Int) {
  zeros = List.filled(request.sizes.max() else 0, u8(0))
  layers = List.filled_by(request.sizes.size, at => Layer {
    bytes: zeros[..request.sizes[at]],
    worth: F64(request.worths[at]).ldexp(exponent),
  })

  chances = request.chances.map(chance => F64(chance).ldexp(exponent))
  count = request.packet_count()
  rivals = ordered_thresholds(layers.size, count)
  smallest = rivals.map(rival => request.packet_size_for(rival)).min() else panic("there's a rival")
  expect plan(layers, count, smallest - 1, chances) fails :needs_packet_size(needed)
    and needed == smallest

  found = plan(layers, count, request.packet_size, chances)
  fitting = rivals.filter(rival => request.packet_size_for(rival) <= request.packet_size)
  expect fitting.has(found.thresholds())
  expect fitting.map(rival => request.rank(rival)).max() == request.rank(found.thresholds())

  mean = F64(request.worth(found.thresholds(), request.chances)) / F64(request.chances.sum())
  expect (found.expected_worth.ldexp(-exponent) - mean).abs() <= mean * 1e-14
}

// Small weights tie often. With `max_shift`, some are far larger than others.
fn random_request(
  edit rng: random.Rng,
  layer_count: Int,
  packet_count: Int,
  max_shift: Int,
) -> Request {
  sizes = List.filled_by(layer_count, _ => rng.below(8 * packet_count))
  worths = List.filled_by(layer_count, _ => rng.below(5) << (rng.below(2) * max_shift))
  var chances = List.filled_by(
    packet_count + 1,
    _ => (rng.below(2) * rng.below(5)) << (rng.below(2) * max_shift),
  )
  chances[rng.below(chances.size)] = 1

  var request = Request { sizes, worths, chances, packet_size: 0 }
  request.packet_size =
    request.packet_size_for(List.filled(layer_count, packet_count)) + rng.below(1 + 8 * layer_count)
  request
}

test "no plan that fits ranks higher, for any number of layers and packets" (seed: u64) {
  var rng = random.new(seed)
  for layer_count in 0..=6 {
    for max_shift in [0, 55] {
      packet_count = 1 + rng.below(9)
      request = random_request(edit rng, layer_count, packet_count, max_shift)
      expect_the_best(request, rng.below(1_600) - 800)
    }
  }
}

test "no plan that fits ranks higher, with many layers or many packets" {
  var rng = random.new(each(1, 2))
  (layer_count, packet_count) = each((40, 3), (12, 5), (3, 30), (2, 256), (2, 257), (1, 1_000))
  expect_the_best(random_request(edit rng, layer_count, packet_count, 0), 0)
}

test "every tie in a small world follows the rule" {
  worth = each(1..=5)
  for digits in 0..625 {
    chances: List<Int> = [1, digits % 5, digits / 5 % 5, digits / 25 % 5, digits / 125]
    expect_the_best(Request { sizes: [11, 24], worths: [1, worth], chances, packet_size: 49 }, 0)
  }
}
