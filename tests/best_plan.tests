// Compares both ways to plan with every rival plan, by a model that works from the rules' words and
// calls nothing of the package's. Its weights are whole numbers, so it needs no tolerance.

import layercast { Plan }
import random
import ./helpers/requests { SizedRequest }

fn whole(weight: F64) -> i128 { weight.to_int() else panic("the model's weights are whole") }

fn SizedRequest.packet_size_for(self, thresholds: [Int]) -> Int {
  symbol = if @packet_count() > 256 { 2 } else { 1 }
  var bytes = if thresholds.size < @sizes.size { 21 } else { 19 }
  for at, threshold in thresholds {
    bytes += 6 + @sizes[at].ceil_div(threshold * symbol) * symbol
  }

  bytes
}

// For each count of packets, the worth of the layers that it restores, times that count's chance.
fn SizedRequest.worth(self, thresholds: [Int], chances: [F64]) -> i128 {
  var worth: i128 = 0
  for count, chance in chances {
    for at, threshold in thresholds {
      if count >= threshold { worth += whole(chance) * whole(@worths[at]) }
    }
  }

  worth
}

fn SizedRequest.rank(self, thresholds: [Int]) -> (i128, Int, i128, Int) {
  even = List.filled(@chances.size, 1.0)
  (@worth(thresholds, @chances), thresholds.size, @worth(thresholds, even), -thresholds.sum())
}

// Among plans of one rank, the lowest of these wins.
fn SizedRequest.tie_order(self, thresholds: [Int]) -> (Int, List<Int>) {
  (@packet_size_for(thresholds), thresholds.reversed())
}

fn ordered_thresholds(layer_count: Int, packet_count: Int) -> List<List<Int>> {
  if layer_count == 0 { return [List<Int>()] }

  var all = List<List<Int>>()
  for earlier in ordered_thresholds(layer_count - 1, packet_count) {
    for threshold in (earlier.last() else 1)..=packet_count { all.push(earlier + [threshold]) }
  }

  all
}

// Every plan of so many layers that keeps their limits, whether it fits or not.
fn SizedRequest.rivals(self, sent: Int) -> List<List<Int>> {
  ordered_thresholds(sent, @packet_count())
    .filter(rival => @limits.all((at, limit) => at >= sent or rival[at] <= limit))
}

fn SizedRequest.smallest_size(self, rivals: [List<Int>]) -> Int {
  rivals.map(rival => @packet_size_for(rival)).min() else panic("there's a rival")
}

// The package gets each weight times 2^exponent, which is exact.
fn expect_the_best(request: SizedRequest, exponent: Int) {
  offered = request.sizes.size
  var rivals = List<List<Int>>()
  for sent in (request.required else offered)..=offered { rivals.append(request.rivals(sent)) }

  scaled = SizedRequest {
    ..request,
    worths: request.worths.map(worth => worth.ldexp(exponent)),
    chances: request.chances.map(chance => chance.ldexp(exponent)),
  }

  smallest = request.smallest_size(rivals)
  too_small = SizedRequest { ..scaled, packet_size: smallest - 1 }
  expect too_small.plan() fails :needs_packet_size(needed) and needed == smallest

  found = scaled.plan()
  expect_none_better(found, rivals, request, exponent)
  sent = found.thresholds().size
  expect found.layers_left_out() == offered - sent
  expect found.layer_chances[sent..] == List.filled(offered - sent, 0.0)
  if sent == offered and request.required is not none {
    expect scaled.packets() == SizedRequest { ..scaled, required: none }.packets()
  }
}

fn expect_none_better(found: Plan, rivals: [List<Int>], request: SizedRequest, exponent: Int) {
  fitting = rivals.filter(rival => request.packet_size_for(rival) <= request.packet_size)
  expect fitting.has(found.thresholds())
  rank = request.rank(found.thresholds())
  expect fitting.map(rival => request.rank(rival)).max() == rank
  for tied in fitting.filter(rival => request.rank(rival) == rank) {
    expect request.tie_order(found.thresholds()) <= request.tie_order(tied)
  }

  mean = F64(request.worth(found.thresholds(), request.chances))
    / F64(request.chances.sum(chance => whole(chance)))
  expect (found.expected_worth.ldexp(-exponent) - mean).abs() <= mean * 1e-14
}

// Small weights tie often. With `max_shift`, some are far larger than others.
fn random_request(
  edit rng: random.Rng,
  layer_count: Int,
  packet_count: Int,
  max_shift: Int,
) -> SizedRequest {
  sizes = List.filled_by(layer_count, _ => rng.below(8 * packet_count))
  worths = List.filled_by(layer_count, _ => F64(rng.below(5) << (rng.below(2) * max_shift)))
  var chances = List.filled_by(
    packet_count + 1,
    _ => F64((rng.below(2) * rng.below(5)) << (rng.below(2) * max_shift)),
  )
  chances[rng.below(chances.size)] = 1.0

  var request = SizedRequest { sizes, worths, chances, packet_size: 0 }
  request.packet_size =
    request.packet_size_for(List.filled(layer_count, packet_count)) + rng.below(1 + 8 * layer_count)
  request
}

test "no plan that fits ranks higher, for any number of layers and packets" (seed: u64) {
  var rng = random.new(seed)
  for layer_count in 0..=6 {
    for max_shift in [0, 55] {
      packet_count = 1 + rng.below(9)
      request = random_request(edit rng, layer_count, packet_count, max_shift)
      expect_the_best(request, rng.below(1_600) - 800)
    }
  }
}

test "no plan that fits ranks higher, with many layers or many packets" {
  var rng = random.new(each(1, 2))
  (layer_count, packet_count) = each((40, 3), (12, 5), (3, 30), (2, 256), (2, 257), (1, 1_000))
  expect_the_best(random_request(edit rng, layer_count, packet_count, 0), 0)
}

test "every tie in a small world follows the rule" {
  worths = [1.0, F64(each(1..=5))]
  for digits in 0..625 {
    chances =
      [1, digits % 5, digits / 5 % 5, digits / 25 % 5, digits / 125].map(digit => F64(digit))
    expect_the_best(SizedRequest { sizes: [11, 24], worths, chances, packet_size: 49 }, 0)
  }
}

test "no plan that sends the required layers ranks higher, however many it sends" (seed: u64) {
  var rng = random.new(seed)
  for layer_count in 0..=6 {
    for max_shift in [0, 55] {
      packet_count = 1 + rng.below(7)
      required = rng.below(layer_count + 1)
      var request = random_request(edit rng, layer_count, packet_count, max_shift)
      request.required = required
      expect_the_best(request, rng.below(1_600) - 800)

      // Now the later layers may not fit at all.
      smallest = request.packet_size_for(List.filled(required, packet_count))
      request.packet_size = smallest + rng.below(request.packet_size - smallest + 1)
      expect_the_best(request, 0)
    }
  }
}

test "none of those ranks higher with many layers or many packets either" {
  var rng = random.new(each(1, 2))
  (layer_count, packet_count) = each((30, 3), (12, 5), (3, 30), (2, 256), (2, 257))
  expect_the_best(
    SizedRequest { ..random_request(edit rng, layer_count, packet_count, 0), required: 0 },
    0,
  )
}

// Gives about half the layers a limit, in no order, and some of those are past the packet count.
fn SizedRequest.add_limits(edit self, edit rng: random.Rng) {
  for at in 0..@sizes.size {
    if rng.below(2) == 0 { @limits[at] = 1 + rng.below(@packet_count() + 1) }
  }
}

fn expect_the_best_with_limits(edit rng: random.Rng, layer_count: Int, packet_count: Int) {
  var request = random_request(edit rng, layer_count, packet_count, rng.below(2) * 55)
  request.add_limits(edit rng)
  for_all = request.smallest_size(request.rivals(layer_count))
  request.packet_size = for_all + rng.below(2) * rng.below(8 * layer_count)
  expect_the_best(request, 0)

  required = rng.below(layer_count + 1)
  request.required = required
  expect_the_best(request, 0)

  // Now so many layers only just fit, or only just don't.
  sent = required + rng.below(layer_count - required + 1)
  request.packet_size = request.smallest_size(request.rivals(sent))
  if sent > required { request.packet_size -= rng.below(2) }
  expect_the_best(request, 0)
}

test "no plan that keeps the limits ranks higher, with either way to plan" (seed: u64) {
  var rng = random.new(seed)
  for layer_count in 1..=6 {
    packet_count = 1 + rng.below(8)
    expect_the_best_with_limits(edit rng, layer_count, packet_count)
  }
}

test "none that keeps them ranks higher with many layers or many packets either" {
  var rng = random.new(each(1, 2))
  (layer_count, packet_count) = each((20, 3), (10, 5), (3, 30), (2, 256), (2, 257))
  expect_the_best_with_limits(edit rng, layer_count, packet_count)
}

test "a full tie goes to the fewest bytes, and then to the lowest last thresholds" (seed: u64) {
  var rng = random.new(seed)
  for layer_count in 2..=5 {
    var request = random_request(edit rng, layer_count, 9, 0)
    request.worths = List.filled(layer_count, F64(rng.below(2)))
    request.chances = List.filled(10, 1.0)
    request.required = rng.below(layer_count + 1)
    expect_the_best(request, 0)
  }
}

// With equal worths and chances, plans often tie on every count, so that their ranks can't tell.
test "limits that the best plan keeps anyway don't change it, even in a full tie" (seed: u64) {
  var rng = random.new(seed)
  for layer_count in 1..=6 {
    count = 1 + rng.below(12)
    var request = random_request(edit rng, layer_count, count, 0)
    request.worths = List.filled(layer_count, 1.0)
    request.chances = List.filled(count + 1, 1.0)
    request.required = 0
    free = request.plan().thresholds()
    for at in 0..layer_count { request.limits[at] = (free.get(at) else 1) + rng.below(2) }
    expect request.plan().thresholds() == free
  }
}
