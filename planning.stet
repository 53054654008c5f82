// Checks what the sender asks for, and makes a plan of it.

import ./chances as forecast
import ./layout {
  LayerSize, Layout, PacketCount, Stripe, max_layer_size, max_layers, max_packets, overhead,
  stripe_width,
}
import ./search
import ./striping

// `worth` is what this layer adds to the ones before it, in any unit. The bytes are borrowed.
pub data Layer { bytes: [u8], worth: F64 }

pub type Plan {
  layout: Layout,
  pub readonly expected_worth: F64,  // The mean worth of the layers that a receiver will restore.
}

// How many packets each layer needs.
pub fn Plan.thresholds(self) -> List<Int> { @layout.stripes.map(stripe => stripe.threshold) }

pub data WrongSizes {}

WrongSizes is Shown {
  fn text(self) -> Text { "the layers don't have the sizes that the plan was made for" }
}

// Returns the packets to send. The layers may be others than the plan was made for, as long as they
// have the same sizes.
pub fn Plan.encode(self, layers: [Layer]) -> List<List<u8>> fails WrongSizes {
  if layers.size != @layout.stripes.size { fail WrongSizes {} }
  for at, stripe in @layout.stripes {
    if layers[at].bytes.size != stripe.size { fail WrongSizes {} }
  }

  striping.encode(@layout, layers.map(layer => layer.bytes))
}

// `bad_worth`, `layer_too_large` and `bad_chance` hold a position in their list, from 0.
pub type PlanError =
  | bad_packet_count
  | packet_too_large
  | wrong_number_of_chances
  | bad_chance(Int)
  | all_chances_zero
  | too_many_layers
  | layer_too_large(Int)
  | bad_worth(Int)
  | needs_packet_size(Int)  // The smallest packet size that would hold the layers.

PlanError is Shown {
  fn text(self) -> Text {
    match self {
      :bad_packet_count => "the packet count must be from 1 to {max_packets}"
      :packet_too_large => "the packet size is more than memory could hold"
      :wrong_number_of_chances => "there must be a chance for each count from 0 to the packet count"
      :bad_chance(count) => "the chance of {count} packets is negative or isn't finite"
      :all_chances_zero => "the chances are all 0"
      :too_many_layers => "there are more than {max_layers} layers"
      :layer_too_large(at) => "layer {at} has more than {max_layer_size} bytes"
      :bad_worth(at) => "the worth of layer {at} is negative or isn't finite"
      :needs_packet_size(size) => "the layers don't fit: the packets would need {size} bytes each"
    }
  }
}

pub fn plan(layers: [Layer], packet_count: Int, packet_size: Int, chances: [F64]) -> Plan
    fails PlanError {
  count = PacketCount.of(packet_count) else fail :bad_packet_count
  shares = checked_shares(chances, count)
  items = checked_items(layers)
  layout = best_layout(items, count, packet_size, forecast.at_least_in_parts(shares))

  var expected_worth = 0.0, reached = 0.0, lowest = shares.size
  for at, stripe in reverse layout.stripes {
    for share in shares[stripe.threshold..lowest] { reached += share }
    lowest = stripe.threshold
    expected_worth += layers[at].worth * reached
  }

  Plan { layout, expected_worth }
}

fn is_weight(number: F64) -> Bool { number.is_finite() and number >= 0.0 }

fn checked_shares(chances: [F64], packet_count: PacketCount) -> List<F64> fails PlanError {
  if chances.size != packet_count + 1 { fail :wrong_number_of_chances }
  if chances.find_where(chance => not is_weight(chance)) is some(at) { fail :bad_chance(at) }
  if chances.all(chance => chance == 0.0) { fail :all_chances_zero }
  forecast.shares(chances)
}

// Gives each worth in parts of the largest, which has 2^51. Each gets one extra part, so that room
// which no other layer can use goes even to a layer that's worth nothing.
fn checked_items(layers: [Layer]) -> List<search.Item> fails PlanError {
  if layers.size > max_layers { fail :too_many_layers }
  if layers.find_where(layer => not is_weight(layer.worth)) is some(at) { fail :bad_worth(at) }

  largest = layers.map(layer => layer.worth).max() else return []
  var items = List<search.Item>()
  for at, layer in layers {
    size = LayerSize.of(layer.bytes.size) else fail :layer_too_large(at)
    share = if largest == 0.0 { 0.0 } else { layer.worth / largest }
    parts = (share * F64(1 << 51)).to_int(0, 1 << 51) else panic("a share is at most 1")
    items.push(search.Item { size, worth: parts + 1 })
  }

  items
}

fn best_layout(
  items: [search.Item],
  packet_count: PacketCount,
  packet_size: Int,
  at_least: [search.Chance],
) -> Layout fails PlanError {
  smallest =
    overhead(items.size) + items.sum(item => stripe_width(item.size, packet_count, packet_count))
  if packet_size < smallest { fail :needs_packet_size(smallest) }
  size = Size.of(packet_size) else fail :packet_too_large

  problem = search.Problem { items, packet_count, at_least, room: size - overhead(items.size) }
  thresholds = search.best_thresholds(problem) else panic("the highest thresholds fit")
  stripes =
    List.filled_by(items.size, at => Stripe { size: items[at].size, threshold: thresholds[at] })
  Layout.of(packet_count, size, stripes) else panic("the search's thresholds are in order, and fit")
}
