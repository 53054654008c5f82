// Checks what the sender asks for. The rest of planning takes a Request, and can rely on it.

import ../packets/layout {
  LayerSize, PacketCount, max_layer_size, max_layers, max_packets, overhead, stripe_width,
}
import ./layer { Layer }
import ./rules { fits, is_request, is_within_limit }
import ./weights { is_weight }

// This is the largest Size.
const max_packet_size = 1 << 56

// The packet size may still be too small, or even negative.
pub type Request {
  pub readonly layers: [Layer],
  pub readonly packet_count: PacketCount,
  pub readonly packet_size: Int,
  pub readonly chances: [F64],
  pub readonly required: Size,
}
  claim is_request(@layers, @packet_count, @chances, @required) and @packet_size <= max_packet_size

// Callers can tell which fault is reported first, so the checks have to keep their order.
pub fn Request.new(
  layers: [Layer],
  packet_count: Int,
  packet_size: Int,
  chances: [F64],
  required: Int,
) -> Request fails PlanError {
  claim succeeds == (is_request(layers, packet_count, chances, required) and packet_size <= 1 << 56)

  claim if succeeds {
    identical(result.layers, layers)
      and identical(result.chances, chances)
      and result.packet_count == packet_count
      and result.packet_size == packet_size
      and result.required == required
  }

  claim never fails :needs_packet_size(_)
  claim if fails :bad_limit(at) { 0 <= at < layers.size and not is_within_limit(1, layers[at]) }

  count = PacketCount.of(packet_count) else fail :bad_packet_count
  check_chances(chances, count)
  check_layers(layers)
  if not (0 <= required <= layers.size) { fail :bad_required_count }
  if packet_size > max_packet_size { fail :packet_too_large }

  Request { layers, packet_count: count, packet_size, chances, required }
}

fn check_chances(chances: [F64], packet_count: PacketCount) fails PlanError {
  if chances.size != packet_count + 1 { fail :wrong_number_of_chances }
  if chances.find_where(chance => not is_weight(chance)) is some(at) { fail :bad_chance(at) }
  if chances.all(chance => chance == 0.0) { fail :all_chances_zero }
}

fn check_layers(layers: [Layer]) fails PlanError {
  if layers.size > max_layers { fail :too_many_layers }
  if layers.find_where(layer => not is_weight(layer.worth)) is some(at) { fail :bad_worth(at) }
  if layers.find_where(layer => layer.bytes.size > max_layer_size) is some(at) {
    fail :layer_too_large(at)
  }

  if layers.find_where(layer => layer.limit is some(limit) and limit < 1) is some(at) {
    fail :bad_limit(at)
  }
}

pub fn Request.layer_size(self, at: Size) -> LayerSize {
  require at < @layers.size

  @layers[at].bytes.size
}

// The highest threshold that a layer may have, by its own limit and the packet count.
pub fn Request.limit(self, at: Size) -> PacketCount {
  require at < @layers.size

  min(@layers[at].limit else @packet_count, @packet_count)
}

// The bytes of each packet that a layer's stripe takes.
pub fn Request.width(self, at: Size, threshold: PacketCount) -> Size {
  require at < @layers.size

  claim result <= 1 << 32

  stripe_width(@layer_size(at), threshold, @packet_count)
}

pub fn Request.worths(self) -> List<F64> { @layers.map(layer => layer.worth) }

// The bytes of each packet that the header and checksum take, if so many layers are sent.
pub fn Request.overhead(self, sent: Size) -> Int {
  require sent <= @layers.size

  overhead(sent, @layers.size - sent)
}

pub spec fn Request.allows(self, thresholds: [PacketCount]) -> Bool {
  fits(thresholds, @layers, @packet_count, @packet_size, @required)
}

// `bad_worth`, `bad_limit`, `layer_too_large` and `bad_chance` hold a position in their list,
// from 0.
pub type PlanError =
  | bad_packet_count
  | packet_too_large
  | wrong_number_of_chances
  | bad_chance(Int)
  | all_chances_zero
  | too_many_layers
  | layer_too_large(Int)
  | bad_worth(Int)
  | needs_packet_size(Int)  // The smallest packet size that would hold the required layers.
  | bad_required_count
  | bad_limit(Int)

PlanError is Shown {
  fn text(self) -> Text {
    match self {
      :bad_packet_count => "the packet count must be from 1 to {max_packets}"
      :packet_too_large => "the packet size is more than memory could hold"
      :wrong_number_of_chances => "there must be a chance for each count from 0 to the packet count"
      :bad_chance(count) => "the chance of {count} packets is negative or isn't finite"
      :all_chances_zero => "the chances are all 0"
      :too_many_layers => "there are more than {max_layers} layers"
      :layer_too_large(at) => "layer {at} has more than {max_layer_size} bytes"
      :bad_worth(at) => "the worth of layer {at} is negative or isn't finite"
      :needs_packet_size(size) => "the layers don't fit: the packets would need {size} bytes each"
      :bad_required_count => "the number of layers required must be from 0 to all of them"
      :bad_limit(at) => "the limit of layer {at} is less than 1 packet"
    }
  }
}
