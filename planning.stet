// Checks what the sender asks for, and makes a plan of it.

import ./chances as forecast
import ./layout {
  LayerSize, Layout, PacketCount, Stripe, max_layer_size, max_layers, max_packets,
  narrower_at_higher, overhead, stripe_width, total_width,
}
import ./ranking
import ./search
import ./striping
import ./weights { is_weight }

// `worth` is what this layer adds to the ones before it, in any unit. The bytes are borrowed.
pub data Layer { bytes: [u8], worth: F64 }

pub type Plan {
  layout: Layout,
  pub readonly expected_worth: F64,  // The mean worth of the layers that a receiver will restore.
}

// How many packets each layer needs.
pub fn Plan.thresholds(self) -> List<Int> {
  claim result.size == @layout.stripes.size and result.is_sorted()
  claim every at, threshold in result { threshold == @layout.stripes[at].threshold }

  @layout.stripes.map(stripe => stripe.threshold)
}

pub data WrongSizes {}

WrongSizes is Shown {
  fn text(self) -> Text { "the layers don't have the sizes that the plan was made for" }
}

// Returns the packets to send. The layers may be others than the plan was made for, as long as they
// have the same sizes.
pub fn Plan.encode(self, layers: [Layer]) -> List<List<u8>> fails WrongSizes {
  claim succeeds
    == (layers.size == @layout.stripes.size
      and every at, stripe in @layout.stripes { layers[at].bytes.size == stripe.size })
  claim if succeeds {
    result.size == @layout.packet_count
      and every bytes in result { bytes.size == @layout.packet_size }
  }

  if layers.size != @layout.stripes.size { fail WrongSizes {} }
  for at, stripe in @layout.stripes {
    if layers[at].bytes.size != stripe.size { fail WrongSizes {} }
  }

  striping.encode(@layout, layers.map(layer => layer.bytes))
}

// `bad_worth`, `layer_too_large` and `bad_chance` hold a position in their list, from 0.
pub type PlanError =
  | bad_packet_count
  | packet_too_large
  | wrong_number_of_chances
  | bad_chance(Int)
  | all_chances_zero
  | too_many_layers
  | layer_too_large(Int)
  | bad_worth(Int)
  | needs_packet_size(Int)  // The smallest packet size that would hold the layers.

PlanError is Shown {
  fn text(self) -> Text {
    match self {
      :bad_packet_count => "the packet count must be from 1 to {max_packets}"
      :packet_too_large => "the packet size is more than memory could hold"
      :wrong_number_of_chances => "there must be a chance for each count from 0 to the packet count"
      :bad_chance(count) => "the chance of {count} packets is negative or isn't finite"
      :all_chances_zero => "the chances are all 0"
      :too_many_layers => "there are more than {max_layers} layers"
      :layer_too_large(at) => "layer {at} has more than {max_layer_size} bytes"
      :bad_worth(at) => "the worth of layer {at} is negative or isn't finite"
      :needs_packet_size(size) => "the layers don't fit: the packets would need {size} bytes each"
    }
  }
}

pub fn plan(layers: [Layer], packet_count: Int, packet_size: Int, chances: [F64]) -> Plan
    fails PlanError {
  claim if succeeds {
    result.layout.packet_count == packet_count
      and result.layout.packet_size == packet_size
      and result.layout.stripes.size == layers.size
      and every at, layer in layers { result.layout.stripes[at].size == layer.bytes.size }
  }

  count = PacketCount.of(packet_count) else fail :bad_packet_count
  shares = checked_shares(chances, count)
  sizes = checked_sizes(layers)
  size = checked_packet_size(packet_size, sizes, count)
  worths = layers.map(layer => layer.worth)
  problem = ranking.problem_of(sizes, worths, chances, count, size - overhead(sizes.size))
  layout = best_layout(problem, size)

  var expected_worth = 0.0, reached = 0.0, lowest = shares.size
  for at, stripe in reverse layout.stripes {
    for share in shares[stripe.threshold..lowest] { reached += share }
    lowest = stripe.threshold
    expected_worth += layers[at].worth * reached
  }

  Plan { layout, expected_worth }
}

fn checked_shares(chances: [F64], packet_count: PacketCount) -> List<F64> fails PlanError {
  if chances.size != packet_count + 1 { fail :wrong_number_of_chances }
  if chances.find_where(chance => not is_weight(chance)) is some(at) { fail :bad_chance(at) }
  if chances.all(chance => chance == 0.0) { fail :all_chances_zero }
  forecast.shares(chances)
}

fn checked_sizes(layers: [Layer]) -> List<LayerSize> fails PlanError {
  claim if succeeds {
    result.size == layers.size and every at, layer in layers { result[at] == layer.bytes.size }
  }

  if layers.size > max_layers { fail :too_many_layers }
  if layers.find_where(layer => not is_weight(layer.worth)) is some(at) { fail :bad_worth(at) }

  var sizes = List<LayerSize>()
  for at, layer in layers {
    sizes.push(LayerSize.of(layer.bytes.size) else fail :layer_too_large(at))
  }

  sizes
}

fn checked_packet_size(packet_size: Int, sizes: [LayerSize], packet_count: PacketCount) -> Size
    fails PlanError {
  claim if succeeds { result == packet_size and result >= overhead(sizes.size) }

  // Layers are only refused if no layout of them would fit.
  claim if fails :needs_packet_size(needed) {
    needed > packet_size and every rival: Layout {
      if carries(rival, sizes, packet_count) { rival.packet_size >= needed }
    }
  }

  smallest =
    overhead(sizes.size) + sizes.sum(size => stripe_width(size, packet_count, packet_count))
  prove every rival: Layout {
    if carries(rival, sizes, packet_count) { rival.packet_size >= smallest }
  } by {
    highest_thresholds_are_narrowest(rival, sizes, packet_count, sizes.size)
  }

  if packet_size < smallest { fail :needs_packet_size(smallest) }
  Size.of(packet_size) else fail :packet_too_large
}

fn best_layout(problem: search.Problem, packet_size: Size) -> Layout {
  claim carries(result, problem.items.map(item => item.size), problem.packet_count)
    and result.packet_size == packet_size
  claim every rival: List<PacketCount> {
    if search.is_plan(problem, rival) {
      search.score_of(problem, result.stripes.map(stripe => stripe.threshold))
        >= search.score_of(problem, rival)
    }
  }

  thresholds = search.best_thresholds(problem) else panic("the highest thresholds fit")
  stripes = List.filled_by(thresholds.size, at => Stripe {
    size: problem.items[at].size,
    threshold: thresholds[at],
  })

  Layout.of(problem.packet_count, packet_size, stripes)
    else panic("the search's thresholds are in order, and fit")
}

// Whether a layout has a stripe for each of these layers, in so many packets.
spec fn carries(layout: Layout, sizes: [LayerSize], packet_count: Int) -> Bool {
  layout.packet_count == packet_count
    and layout.stripes.size == sizes.size
    and every at, size in sizes { layout.stripes[at].size == size }
}

proof fn highest_thresholds_are_narrowest(
  rival: Layout,
  sizes: [LayerSize],
  count: PacketCount,
  size: Int,
) {
  require carries(rival, sizes, count), 0 <= size <= sizes.size

  claim sizes[..size].sum(bytes => stripe_width(bytes, count, count))
    <= total_width(rival.stripes[..size], count)

  if size > 0 {
    highest_thresholds_are_narrowest(rival, sizes, count, size - 1)
    last = rival.stripes[size - 1]
    narrower_at_higher(last.size, last.threshold, count, count)
  }
}
