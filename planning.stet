// Checks what the sender asks for, and makes a plan of it.

part proofs/planning

import ./layout {
  LayerSize, Layout, PacketCount, Stripe, max_layer_size, max_layers, max_packets,
  narrower_at_higher, overhead, stripe_width,
}
import ./ranking
import ./search
import ./striping
import ./weights { is_weight }

// `worth` is what this layer adds to the ones before it, in any unit. The bytes are borrowed.
pub data Layer { bytes: [u8], worth: F64 }

pub type Plan {
  layout: Layout,
  pub readonly expected_worth: F64,  // The mean worth of the layers that a receiver will restore.
  pub readonly layer_chances: List<F64>,  // For each layer, the chance that it will be restored.
}

// How many packets each layer needs.
pub fn Plan.thresholds(self) -> List<Int> {
  claim result.size == @layout.stripes.size and result.is_sorted()
  claim every at, threshold in result { threshold == @layout.stripes[at].threshold }

  @layout.stripes.map(stripe => stripe.threshold)
}

pub data WrongSizes {}

WrongSizes is Shown {
  fn text(self) -> Text { "the layers don't have the sizes that the plan was made for" }
}

// Returns the packets to send. The layers may be others than the plan was made for, as long as they
// have the same sizes.
pub fn Plan.encode(self, layers: [Layer]) -> List<List<u8>> fails WrongSizes {
  claim never panics except ["deep recursion"]
  claim terminates
  claim succeeds
    == (layers.size == @layout.stripes.size
      and every at, stripe in @layout.stripes { layers[at].bytes.size == stripe.size })
  claim if succeeds {
    result.size == @layout.packet_count
      and every bytes in result { bytes.size == @layout.packet_size }
  }

  claim if succeeds {
    any message: striping.Message {
      is_message_of(message, self, layers) and message.has_packets(result)
    }
  }

  if layers.size != @layout.stripes.size { fail WrongSizes {} }
  for at, stripe in @layout.stripes {
    if layers[at].bytes.size != stripe.size { fail WrongSizes {} }
  }

  striping.encode(@layout, layers.map(layer => layer.bytes))
}

// Whether the message is these layers, with this plan in its header.
pub spec fn is_message_of(message: striping.Message, found: Plan, layers: [Layer]) -> Bool {
  message.header.layout == found.layout and message.layers == layers.map(layer => layer.bytes)
}

// `bad_worth`, `layer_too_large` and `bad_chance` hold a position in their list, from 0.
pub type PlanError =
  | bad_packet_count
  | packet_too_large
  | wrong_number_of_chances
  | bad_chance(Int)
  | all_chances_zero
  | too_many_layers
  | layer_too_large(Int)
  | bad_worth(Int)
  | needs_packet_size(Int)  // The smallest packet size that would hold the layers.

PlanError is Shown {
  fn text(self) -> Text {
    match self {
      :bad_packet_count => "the packet count must be from 1 to {max_packets}"
      :packet_too_large => "the packet size is more than memory could hold"
      :wrong_number_of_chances => "there must be a chance for each count from 0 to the packet count"
      :bad_chance(count) => "the chance of {count} packets is negative or isn't finite"
      :all_chances_zero => "the chances are all 0"
      :too_many_layers => "there are more than {max_layers} layers"
      :layer_too_large(at) => "layer {at} has more than {max_layer_size} bytes"
      :bad_worth(at) => "the worth of layer {at} is negative or isn't finite"
      :needs_packet_size(size) => "the layers don't fit: the packets would need {size} bytes each"
    }
  }
}

// Whether `plan` takes these, given a packet size that's large enough.
pub spec fn is_request(layers: [Layer], packet_count: Int, chances: [F64]) -> Bool {
  1 <= packet_count <= 65_535
    and layers.size <= 65_535
    and (every layer in layers {
      layer.bytes.size < 1 << 32 and layer.worth.is_finite() and layer.worth >= 0.0
    })
    and chances.size == packet_count + 1
    and (every chance in chances { chance.is_finite() and chance >= 0.0 })
    and any chance in chances { chance != 0.0 }
}

// Whether there's a threshold for each layer, they're in order and within reach, and a packet of
// this size holds a header and a share of each layer.
pub spec fn fits(thresholds: [Int], layers: [Layer], packet_count: Int, packet_size: Int) -> Bool {
  thresholds.size == layers.size
    and (every at, threshold in thresholds {
      every earlier in 0..at { thresholds[earlier] <= threshold }
    })
    and (every threshold in thresholds { 1 <= threshold <= packet_count })
    and 19 + 6 * layers.size + shares_size(thresholds, layers, packet_count) <= packet_size
}

// Each layer's size divided by its threshold, and rounded up to whole symbols.
spec fn shares_size(thresholds: [Int], layers: [Layer], packet_count: Int) -> Int {
  last = thresholds.size - 1
  if not (0 <= last < layers.size) or thresholds[last] < 1 { return 0 }
  share = (layers[last].bytes.size + thresholds[last] - 1) / thresholds[last]
  padding = if packet_count > 256 { share % 2 } else { 0 }
  shares_size(thresholds[..last], layers, packet_count) + share + padding
}

pub spec fn is_smallest_size(size: Int, layers: [Layer], packet_count: Int) -> Bool {
  opaque

  fits(layers.map(_ => packet_count), layers, packet_count, size)
    and every rival: List<PacketCount> { not fits(rival, layers, packet_count, size - 1) }
}

pub spec fn worths_of(layers: [Layer]) -> [F64] { layers.map(layer => layer.worth) }

pub fn plan(layers: [Layer], packet_count: Int, packet_size: Int, chances: [F64]) -> Plan
    fails PlanError {
  claim if succeeds {
    result.layout.packet_count == packet_count
      and result.layout.packet_size == packet_size
      and result.layout.stripes.size == layers.size
      and every at, layer in layers { result.layout.stripes[at].size == layer.bytes.size }
  }

  // The plan fits the caller's packets.
  claim if succeeds {
    is_request(layers, packet_count, chances)
      and fits(result.thresholds(), layers, packet_count, packet_size)
  }

  // No plan that fits them is better, by the caller's own worths and chances.
  claim every rival: List<PacketCount> {
    if succeeds and fits(rival, layers, packet_count, packet_size) {
      ranking.is_no_worse(result.thresholds(), rival, worths_of(layers), chances)
    }
  }

  // A good request is only refused if no plan fits, and with the smallest size at which one would.
  claim if is_request(layers, packet_count, chances) and packet_size <= 1 << 56 {
    succeeds or fails :needs_packet_size(_)
  }

  claim if fails :needs_packet_size(needed) {
    needed > packet_size and is_smallest_size(needed, layers, packet_count)
  }

  count = PacketCount.of(packet_count) else fail :bad_packet_count
  check_chances(chances, count)
  sizes = checked_sizes(layers)
  smallest = overhead(sizes.size, 0) + sizes.sum(size => stripe_width(size, count, count))
  proof highest_thresholds_are_smallest(layers, sizes, count, smallest)
  if packet_size < smallest { fail :needs_packet_size(smallest) }

  size = Size.of(packet_size) else fail :packet_too_large
  worths = layers.map(layer => layer.worth)
  problem = ranking.problem_of(sizes, worths, chances, count, size - overhead(sizes.size, 0))
  proof fits_is_plan(problem, layers, layers.map(_ => count), size)
  layout = best_layout(problem, size)
  found: List<PacketCount> = layout.stripes.map(stripe => stripe.threshold)
  proof fits_is_plan(problem, layers, found, size)
  prove every rival: List<PacketCount> {
    if fits(rival, layers, count, size) { ranking.is_no_worse(found, rival, worths, chances) }
  } by {
    fits_is_plan(problem, layers, rival, size)
  }

  forecast = ranking.Forecast(worths, chances)
  Plan {
    layout,
    expected_worth: forecast.mean_worth(found),
    layer_chances: forecast.layer_chances(found),
  }
}

fn check_chances(chances: [F64], packet_count: PacketCount) fails PlanError {
  if chances.size != packet_count + 1 { fail :wrong_number_of_chances }
  if chances.find_where(chance => not is_weight(chance)) is some(at) { fail :bad_chance(at) }
  if chances.all(chance => chance == 0.0) { fail :all_chances_zero }
}

fn checked_sizes(layers: [Layer]) -> List<LayerSize> fails PlanError {
  claim if succeeds {
    result.size == layers.size and every at, layer in layers { result[at] == layer.bytes.size }
  }

  if layers.size > max_layers { fail :too_many_layers }
  if layers.find_where(layer => not is_weight(layer.worth)) is some(at) { fail :bad_worth(at) }

  var sizes = List<LayerSize>()
  for at, layer in layers {
    sizes.push(LayerSize.of(layer.bytes.size) else fail :layer_too_large(at))
  }

  sizes
}

fn best_layout(problem: search.Problem, packet_size: Size) -> Layout {
  proved require overhead(problem.items.size, 0) + problem.room == packet_size
  proved require any some_plan: List<PacketCount> { search.is_plan(problem, some_plan) }
  claim result.packet_count == problem.packet_count and result.packet_size == packet_size
  claim result.stripes.size == problem.items.size
    and every at, item in problem.items { result.stripes[at].size == item.size }
  claim search.is_plan(problem, result.stripes.map(stripe => stripe.threshold))
  claim every rival: List<PacketCount> {
    if search.is_plan(problem, rival) {
      search.score_of(problem, result.stripes.map(stripe => stripe.threshold))
        >= search.score_of(problem, rival)
    }
  }

  best = search.best_thresholds(problem)
  prove best is not none  // The search never gives up.
  thresholds = best else panic("the highest thresholds fit")
  stripes = List.filled_by(thresholds.size, at => Stripe {
    size: problem.items[at].size,
    threshold: thresholds[at],
  })

  layout = Layout.of(problem.packet_count, packet_size, stripes, 0)
  prove layout is not none  // The check in `Layout.of` always passes.
  layout else panic("the search's thresholds are in order, and fit")
}
