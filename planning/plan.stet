// A finished plan: what it tells the sender, and how it turns layers into packets.

part proofs/plan

import ../packets/layout { LayerSize, Layout, PacketCount, Stripe, total_width }
import ../packets/striping
import ./forecast { Forecast }
import ./layer { Layer }
import ./request { Request }
import ./rules { is_within_limit, shares_size }

pub type Plan {
  internal readonly layout: Layout,
  internal readonly sizes: List<LayerSize>,  // Of all the layers that were offered.
  pub readonly expected_worth: F64,  // The mean worth of the layers that a receiver will restore.
  pub readonly layer_chances: List<F64>,  // Each offered layer's chance of being restored.
}
  // The stripes are those of the leading layers, and the rest are left out.
  claim @layout.stripes.size + @layout.left_out == @sizes.size
    and every at, stripe in @layout.stripes { stripe.size == @sizes[at] }

// Returns the plan that gives the leading layers these thresholds.
internal fn Plan.new(request: Request, thresholds: [PacketCount]) -> Plan {
  proved require request.allows(thresholds)

  claim result.layout.packet_count == request.packet_count
    and result.layout.packet_size == request.packet_size
  claim result.sizes.size == request.layers.size
    and every at, layer in request.layers { result.sizes[at] == layer.bytes.size }
  claim result.layout.stripes.size == thresholds.size
    and every at, stripe in result.layout.stripes { stripe.threshold == thresholds[at] }

  forecast = Forecast(request.worths(), request.chances)
  Plan {
    layout: layout_of(request, thresholds),
    sizes: List.filled_by(request.layers.size, at => request.layer_size(at)),
    expected_worth: forecast.mean_worth(thresholds),
    layer_chances: forecast.layer_chances(thresholds),
  }
}

fn layout_of(request: Request, thresholds: [PacketCount]) -> Layout {
  proved require request.allows(thresholds)

  claim result.packet_count == request.packet_count and result.packet_size == request.packet_size
  claim result.stripes.size == thresholds.size
    and result.left_out == request.layers.size - thresholds.size
  claim every at, stripe in result.stripes {
    stripe.size == request.layers[at].bytes.size and stripe.threshold == thresholds[at]
  }

  stripes = List.filled_by(thresholds.size, at => Stripe {
    size: request.layer_size(at),
    threshold: thresholds[at],
  })

  proof shares_are_stripes(stripes, thresholds, request.layers, request.packet_count)
  left_out = request.layers.size - thresholds.size
  layout = Layout.of(request.packet_count, request.packet_size, stripes, left_out)
  prove layout is not none  // The check in `Layout.of` always passes.
  layout else panic("the search's thresholds are in order, and fit")
}

// How many of the last layers aren't sent.
pub fn Plan.layers_left_out(self) -> Size { @layout.left_out }

// How many packets each layer that's sent needs.
pub fn Plan.thresholds(self) -> List<Int> {
  claim result.size == @layout.stripes.size and result.is_sorted()
  claim every at, threshold in result { threshold == @layout.stripes[at].threshold }

  @layout.stripes.map(stripe => stripe.threshold)
}

pub data WrongSizes {}

WrongSizes is Shown {
  fn text(self) -> Text { "the layers don't have the sizes that the plan was made for" }
}

// `at` is the position, from 0, of the first layer that's sent and needs more than its limit.
pub data OverLimit { at: Int }

OverLimit is Shown {
  fn text(self) -> Text {
    "the plan needs more packets for layer {@at} than its limit allows"
  }
}

// Returns the packets to send. The layers may be others than the plan was made for, as long as they
// have the same sizes. That includes those that are left out, though their bytes aren't read.
// The plan has to keep the limit of each layer that it sends.
pub fn Plan.encode(self, layers: [Layer]) -> List<List<u8>> fails WrongSizes | OverLimit {
  claim never panics except ["deep recursion"]
  claim terminates
  claim succeeds == (@has_sizes_of(layers) and @keeps_limits(layers, @layout.stripes.size))
  claim (fails WrongSizes) == not @has_sizes_of(layers)
  claim if fails OverLimit { at } {
    @keeps_limits(layers, at) and not @keeps_limits(layers, at + 1)
  }

  claim if succeeds {
    result.size == @layout.packet_count
      and every bytes in result { bytes.size == @layout.packet_size }
  }

  claim if succeeds {
    any message: striping.Message {
      is_message_of(message, self, layers) and message.has_packets(result)
    }
  }

  claim if succeeds { result == striping.encode(@layout, @sent_bytes(layers)) }

  if layers.size != @sizes.size { fail WrongSizes {} }
  for at, size in @sizes {
    if layers[at].bytes.size != size { fail WrongSizes {} }
  }

  for at, stripe in @layout.stripes {
    if layers[at].limit is some(limit) and limit < stripe.threshold { fail OverLimit { at } }
  }

  striping.encode(@layout, @sent_bytes(layers))
}

spec fn Plan.has_sizes_of(self, layers: [Layer]) -> Bool {
  layers.size == @sizes.size and every at, size in @sizes { layers[at].bytes.size == size }
}

// Whether the plan keeps the limits of the layers that it sends, among those before `end`.
spec fn Plan.keeps_limits(self, layers: [Layer], end: Int) -> Bool {
  every at, stripe in @layout.stripes {
    if at < min(end, layers.size) { is_within_limit(stripe.threshold, layers[at]) }
  }
}

fn Plan.sent_bytes(self, layers: [Layer]) -> List<[u8]> {
  layers[..@layout.stripes.size].map(layer => layer.bytes)
}

// Whether the message has this plan in its header, and the leading layers that the plan sends.
pub spec fn is_message_of(message: striping.Message, found: Plan, layers: [Layer]) -> Bool {
  message.header.layout == found.layout
    and message.layers == layers.first_items(found.layout.stripes.size).map(layer => layer.bytes)
}
