// Plans large requests in a built program. It fails if one gets the wrong plan, or takes too much
// time or memory.

import layercast { Plan, independent_loss }
import random
import tasks
import xxh
import ../tests/helpers/requests { SizedRequest }

// The cap on memory is loose, and work may briefly use three times as much.
const most_memory = 300_000_000

// Returns each threshold, and how many layers have it.
fn runs(plan: Plan) -> List<(Int, Int)> {
  plan.thresholds().chunks_by(threshold => threshold).map(run => (run[0], Int(run.size)))
}

fn equal_layers(layer_count: Int, size: Int, packet_count: Int, packet_size: Int) -> SizedRequest {
  SizedRequest {
    sizes: List.filled(layer_count, size),
    worths: List.filled(layer_count, 1.0),
    chances: independent_loss(packet_count, 0.1),
    packet_size,
    required: 1,
  }
}

fn plans_large_packets() -> Bool {
  plan = equal_layers(3_000, 12_000, 64, 1_000_000).with_falling_worths().only(3_000).plan()
  runs(plan) == [(33, 1), (34, 10), (35, 81), (36, 578), (37, 2_330)]
    and plan.expected_worth.to_fixed(8) == "8.58374989"
}

fn plans_many_packets() -> Bool {
  plan = equal_layers(2_000, 3_000, 256, 65_000).with_falling_worths().only(2_000).plan()
  runs(plan) == [(112, 981), (116, 1_019)]
}

fn keeps_a_limit_among_many_packets() -> Bool {
  free = equal_layers(1_000, 3_000, 256, 20_000)
  limited = SizedRequest { ..free, limits: Map.of_pairs([(100, 64)]) }
  (free_plan, plan) = (free.plan(), limited.plan())
  free_plan.layers_left_out() == 1
    and free_plan.expected_worth.to_fixed(3) == "997.518"
    and runs(plan) == [(64, 101), (200, 6), (215, 725)]
    and plan.expected_worth.to_fixed(3) == "831.285"
    and runs(SizedRequest { ..limited, required: 832 }.plan()) == runs(plan)
}

fn keeps_a_limit_in_large_packets() -> Bool {
  plan =
    SizedRequest { ..equal_layers(600, 5_000, 64, 65_000), limits: Map.of_pairs([(60, 16)]) }.plan()
  runs(plan) == [(16, 61), (53, 435), (54, 16)] and plan.expected_worth.to_fixed(3) == "500.896"
}

fn leaves_out_many_that_fit() -> Bool {
  request = SizedRequest {
    sizes: List.filled_by(100, at => 1_956 * (at + 1)),
    worths: List.filled_by(100, at => 0.7.powi(at)),
    chances: independent_loss(128, 0.3),
    packet_size: 65_000,
    required: 1,
  }

  thresholds = request.plan().thresholds()
  thresholds[..3] == [49, 50, 50] and thresholds == request.only(66).plan().thresholds()
}

fn chooses_among_the_most_layers() -> Bool {
  layers = equal_layers(65_535, 2, 3, 450_000).with_falling_worths()
  plan = SizedRequest { ..layers, chances: List.filled(4, 1.0), required: 0 }.plan()
  runs(plan) == [(1, 56_247)]
    and plan.layers_left_out() == 9_288
    and plan.expected_worth.to_fixed(6) == "8.636049"
}

// The sizes, worths and chances each take one of several shapes, and the room goes from hardly
// enough for the required layers to several times what all the layers need.
fn random_request(seed: u64, most_layers: Int) -> SizedRequest {
  var rng = random.new(seed)
  layer_count = most_layers / (1 + rng.below(10))
  packet_count = 32 << rng.below(4)
  size = 100 << rng.below(8)
  (size_shape, worth_shape) = (rng.below(3), rng.below(7))
  sizes = List.filled_by(layer_count, at => match size_shape {
    0 => size
    1 => 2 * size * at / layer_count
    else => rng.below(2 * size)
  })

  worths = List.filled_by(layer_count, at => match worth_shape {
    0 => 1.0
    1 => 1.0 / F64(at + 1)
    2 => 0.9.powi(at)
    3 => F64(at)
    4 => F64(sizes[at])
    5 => if at < layer_count / 10 { 1.0 } else { 0.0 }
    else => rng.float()
  })

  chances = match rng.below(4) {
    0 => List.filled(packet_count + 1, 1.0)
    1 => List.filled_by(packet_count + 1, count => F64(2 * count / packet_count * rng.below(20)))
    else => independent_loss(packet_count, 0.5 * rng.float())
  }

  var limits = Map<Int, Int>()
  for _ in 0..rng.below(3) {
    limits[rng.below(layer_count)] = packet_count / (2 + rng.below(3))
  }

  required = if rng.below(2) == 0 { layer_count } else { 1 }
  var least = 21 + 7 * required, highest = packet_count
  for at in reverse 0..required {
    highest = min(highest, limits.get(at) else highest)
    least += sizes[at] / highest
  }

  packet_size = least + rng.below(3 * sizes.sum() / packet_count)
  SizedRequest { sizes, worths, limits, chances, packet_size, required }
}

// Choosing among the layers has to give the plan that requiring just the chosen ones does.
fn chooses_consistently(seed: u64) -> Bool {
  request = random_request(seed, 3_000)
  thresholds = request.plan().thresholds()
  thresholds == request.only(thresholds.size).plan().thresholds()
}

// These have too many plans to try them all. The hash is from a search that had no bounds on worth.
fn gives_the_recorded_plans() -> Bool {
  plans = List.filled_by(1_000, seed => random_request(u64(seed), 100).plan().thresholds())
  xxh.xxh64("{plans}") == 0xe7a0_3279_da5d_40c7
}

// The gate's build isn't optimized. Each `most_time` is about ten times what its slowest case takes
// there.
fn passes(
  name: Str,
  most_time: Duration,
  is_right: fn() -> Bool fails layercast.PlanError,
) -> Bool {
  allowance = tasks.Limits { cpu: :total(most_time), memory: most_memory }
  start = Clock.monotonic()
  passed = tasks.isolated(limits: allowance, () => is_right()) catch tasks.StopReport(report) {
    Console.print("{name}: {report}")
    return false
  }

  Console.print("{name}: {if passed { "right" } else { "WRONG" }}, in {Clock.monotonic() - start}")
  passed
}

fn main() -> u8 {
  var results: List<Bool> = [
    passes("3,000 layers in large packets", 5s, plans_large_packets),
    passes("2,000 layers in many packets", 5s, plans_many_packets),
    passes("a limit among many packets", 5s, keeps_a_limit_among_many_packets),
    passes("a limit in large packets", 5s, keeps_a_limit_in_large_packets),
    passes("66 of 100 layers", 5s, leaves_out_many_that_fit),
    passes("56,247 of 65,535 layers", 15s, chooses_among_the_most_layers),
    passes("recorded plans", 60s, gives_the_recorded_plans),
  ]

  for seed in 0..100 {
    results.push(passes("random request {seed}", 40s, () => chooses_consistently(u64(seed))))
  }

  if results.has(false) { 1 } else { 0 }
}
