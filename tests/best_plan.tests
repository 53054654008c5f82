// Compares both ways to plan with every rival plan, by a model that works from the rules' words and
// calls nothing of the package's. Its weights are whole numbers, so it needs no tolerance.

import layercast { Layer, Plan, plan, plan_leading }
import random

data Request {
  sizes: List<Int>,
  worths: List<Int>,
  chances: List<Int>,
  packet_size: Int,
  limits: Map<Int, Int> = Map(),  // By the layer's position, for those that have one.
}

fn Request.packet_count(self) -> Int { @chances.size - 1 }

fn Request.packet_size_for(self, thresholds: [Int]) -> Int {
  symbol = if @packet_count() > 256 { 2 } else { 1 }
  var bytes = if thresholds.size < @sizes.size { 21 } else { 19 }
  for at, threshold in thresholds {
    bytes += 6 + @sizes[at].ceil_div(threshold * symbol) * symbol
  }

  bytes
}

// For each count of packets, the worth of the layers that it restores, times that count's chance.
fn Request.worth(self, thresholds: [Int], chances: [Int]) -> i128 {
  var worth: i128 = 0
  for count, chance in chances {
    for at, threshold in thresholds {
      if count >= threshold { worth += i128(chance) * @worths[at] }
    }
  }

  worth
}

fn Request.rank(self, thresholds: [Int]) -> (i128, Int, i128, Int) {
  even = List.filled(@chances.size, 1)
  (@worth(thresholds, @chances), thresholds.size, @worth(thresholds, even), -thresholds.sum())
}

// Among plans of one rank, the lowest of these wins.
fn Request.tie_order(self, thresholds: [Int]) -> (Int, List<Int>) {
  (@packet_size_for(thresholds), thresholds.reversed())
}

fn ordered_thresholds(layer_count: Int, packet_count: Int) -> List<List<Int>> {
  if layer_count == 0 { return [List<Int>()] }

  var all = List<List<Int>>()
  for earlier in ordered_thresholds(layer_count - 1, packet_count) {
    for threshold in (earlier.last() else 1)..=packet_count { all.push(earlier + [threshold]) }
  }

  all
}

// Every plan of so many layers that keeps their limits, whether it fits or not.
fn Request.rivals(self, sent: Int) -> List<List<Int>> {
  ordered_thresholds(sent, @packet_count())
    .filter(rival => @limits.all((at, limit) => at >= sent or rival[at] <= limit))
}

// The package gets each weight times 2^exponent, which is exact.
fn Request.layers(self, zeros: [u8], exponent: Int) -> List<Layer> {
  List.filled_by(@sizes.size, at => Layer {
    bytes: zeros[..@sizes[at]],
    worth: F64(@worths[at]).ldexp(exponent),
    limit: @limits.get(at),
  })
}

fn Request.smallest_size(self, rivals: [List<Int>]) -> Int {
  rivals.map(rival => @packet_size_for(rival)).min() else panic("there's a rival")
}

fn expect_the_best(request: Request, exponent: Int) {
  zeros = List.filled(request.sizes.max() else 0, u8(0))
  layers = request.layers(zeros, exponent)
  chances = request.chances.map(chance => F64(chance).ldexp(exponent))
  count = request.packet_count()
  rivals = request.rivals(layers.size)
  smallest = request.smallest_size(rivals)
  expect plan(layers, count, smallest - 1, chances) fails :needs_packet_size(needed)
    and needed == smallest

  expect_none_better(plan(layers, count, request.packet_size, chances), rivals, request, exponent)
}

fn expect_the_best_leading(request: Request, required: Int, exponent: Int) {
  zeros = List.filled(request.sizes.max() else 0, u8(0))
  layers = request.layers(zeros, exponent)
  chances = request.chances.map(chance => F64(chance).ldexp(exponent))
  count = request.packet_count()
  var rivals = List<List<Int>>()
  for sent in required..=layers.size { rivals.append(request.rivals(sent)) }
  smallest = request.smallest_size(rivals)
  expect plan_leading(layers, count, smallest - 1, chances, required) fails :needs_packet_size(
    needed
  ) and needed == smallest

  found = plan_leading(layers, count, request.packet_size, chances, required)
  expect_none_better(found, rivals, request, exponent)
  sent = found.thresholds().size
  expect found.layers_left_out() == layers.size - sent
  expect found.layer_chances[sent..] == List.filled(layers.size - sent, 0.0)
  if sent == layers.size {
    expect found.encode(layers) == plan(layers, count, request.packet_size, chances).encode(layers)
  }
}

fn expect_none_better(found: Plan, rivals: [List<Int>], request: Request, exponent: Int) {
  fitting = rivals.filter(rival => request.packet_size_for(rival) <= request.packet_size)
  expect fitting.has(found.thresholds())
  rank = request.rank(found.thresholds())
  expect fitting.map(rival => request.rank(rival)).max() == rank
  for tied in fitting.filter(rival => request.rank(rival) == rank) {
    expect request.tie_order(found.thresholds()) <= request.tie_order(tied)
  }

  mean = F64(request.worth(found.thresholds(), request.chances)) / F64(request.chances.sum())
  expect (found.expected_worth.ldexp(-exponent) - mean).abs() <= mean * 1e-14
}

// Small weights tie often. With `max_shift`, some are far larger than others.
fn random_request(
  edit rng: random.Rng,
  layer_count: Int,
  packet_count: Int,
  max_shift: Int,
) -> Request {
  sizes = List.filled_by(layer_count, _ => rng.below(8 * packet_count))
  worths = List.filled_by(layer_count, _ => rng.below(5) << (rng.below(2) * max_shift))
  var chances = List.filled_by(
    packet_count + 1,
    _ => (rng.below(2) * rng.below(5)) << (rng.below(2) * max_shift),
  )
  chances[rng.below(chances.size)] = 1

  var request = Request { sizes, worths, chances, packet_size: 0 }
  request.packet_size =
    request.packet_size_for(List.filled(layer_count, packet_count)) + rng.below(1 + 8 * layer_count)
  request
}

test "no plan that fits ranks higher, for any number of layers and packets" (seed: u64) {
  var rng = random.new(seed)
  for layer_count in 0..=6 {
    for max_shift in [0, 55] {
      packet_count = 1 + rng.below(9)
      request = random_request(edit rng, layer_count, packet_count, max_shift)
      expect_the_best(request, rng.below(1_600) - 800)
    }
  }
}

test "no plan that fits ranks higher, with many layers or many packets" {
  var rng = random.new(each(1, 2))
  (layer_count, packet_count) = each((40, 3), (12, 5), (3, 30), (2, 256), (2, 257), (1, 1_000))
  expect_the_best(random_request(edit rng, layer_count, packet_count, 0), 0)
}

test "every tie in a small world follows the rule" {
  worth = each(1..=5)
  for digits in 0..625 {
    chances: List<Int> = [1, digits % 5, digits / 5 % 5, digits / 25 % 5, digits / 125]
    expect_the_best(Request { sizes: [11, 24], worths: [1, worth], chances, packet_size: 49 }, 0)
  }
}

test "no plan that sends the required layers ranks higher, however many it sends" (seed: u64) {
  var rng = random.new(seed)
  for layer_count in 0..=6 {
    for max_shift in [0, 55] {
      packet_count = 1 + rng.below(7)
      required = rng.below(layer_count + 1)
      var request = random_request(edit rng, layer_count, packet_count, max_shift)
      expect_the_best_leading(request, required, rng.below(1_600) - 800)

      // Now the later layers may not fit at all.
      smallest = request.packet_size_for(List.filled(required, packet_count))
      request.packet_size = smallest + rng.below(request.packet_size - smallest + 1)
      expect_the_best_leading(request, required, 0)
    }
  }
}

test "none of those ranks higher with many layers or many packets either" {
  var rng = random.new(each(1, 2))
  (layer_count, packet_count) = each((30, 3), (12, 5), (3, 30), (2, 256), (2, 257))
  expect_the_best_leading(random_request(edit rng, layer_count, packet_count, 0), 0, 0)
}

// Gives about half the layers a limit, in no order, and some of those are past the packet count.
fn Request.add_limits(edit self, edit rng: random.Rng) {
  for at in 0..@sizes.size {
    if rng.below(2) == 0 { @limits[at] = 1 + rng.below(@packet_count() + 1) }
  }
}

fn expect_the_best_with_limits(edit rng: random.Rng, layer_count: Int, packet_count: Int) {
  var request = random_request(edit rng, layer_count, packet_count, rng.below(2) * 55)
  request.add_limits(edit rng)
  for_all = request.smallest_size(request.rivals(layer_count))
  request.packet_size = for_all + rng.below(2) * rng.below(8 * layer_count)
  expect_the_best(request, 0)

  required = rng.below(layer_count + 1)
  expect_the_best_leading(request, required, 0)

  // Now so many layers only just fit, or only just don't.
  sent = required + rng.below(layer_count - required + 1)
  request.packet_size = request.smallest_size(request.rivals(sent))
  if sent > required { request.packet_size -= rng.below(2) }
  expect_the_best_leading(request, required, 0)
}

test "no plan that keeps the limits ranks higher, with either way to plan" (seed: u64) {
  var rng = random.new(seed)
  for layer_count in 1..=6 {
    packet_count = 1 + rng.below(8)
    expect_the_best_with_limits(edit rng, layer_count, packet_count)
  }
}

test "none that keeps them ranks higher with many layers or many packets either" {
  var rng = random.new(each(1, 2))
  (layer_count, packet_count) = each((20, 3), (10, 5), (3, 30), (2, 256), (2, 257))
  expect_the_best_with_limits(edit rng, layer_count, packet_count)
}

test "a full tie goes to the fewest bytes, and then to the lowest last thresholds" (seed: u64) {
  var rng = random.new(seed)
  for layer_count in 2..=5 {
    var request = random_request(edit rng, layer_count, 9, 0)
    request.worths = List.filled(layer_count, rng.below(2))
    request.chances = List.filled(10, 1)
    expect_the_best_leading(request, rng.below(layer_count + 1), 0)
  }
}

// With equal worths and chances, plans often tie on every count, so that their ranks can't tell.
test "limits that the best plan keeps anyway don't change it, even in a full tie" (seed: u64) {
  var rng = random.new(seed)
  zeros = List.filled(96, u8(0))
  for layer_count in 1..=6 {
    count = 1 + rng.below(12)
    request = random_request(edit rng, layer_count, count, 0)
    chances = List.filled(count + 1, 1.0)
    var layers = request.sizes.map(size => Layer { bytes: zeros[..size], worth: 1.0 })
    free = plan_leading(layers, count, request.packet_size, chances, 0).thresholds()
    for at in 0..layer_count { layers[at].limit = (free.get(at) else 1) + rng.below(2) }
    expect plan_leading(layers, count, request.packet_size, chances, 0).thresholds() == free
  }
}
