// How layers share a packet. Each layer has a stripe, which is the same run of bytes in every
// packet. The fewer packets a layer needs, the wider its stripe has to be.

// These limits are what the fields of a packet's header can hold.
pub const max_packets = 65_535
pub const max_layers = 65_535
pub const max_layer_size = 0xffff_ffff

pub type PacketCount = Int where 1 <= it <= max_packets
pub type LayerCount = Int where 0 <= it <= max_layers
pub type LayerSize = Int where 0 <= it <= max_layer_size

// The erasure code needs a different symbol for each packet, so a byte is enough for up to 256.
pub fn symbol_size(packet_count: PacketCount) -> Int {
  if packet_count <= 256 { 1 } else { 2 }
}

// The fewest bytes, in whole symbols, that each packet needs for `threshold` of them to hold a
// layer.
pub fn stripe_width(size: LayerSize, threshold: PacketCount, packet_count: PacketCount) -> Size {
  spec symbol = if packet_count <= 256 { 1 } else { 2 }

  claim result % symbol == 0 and (result - symbol) * threshold < size <= result * threshold

  width = size.ceil_div(threshold)
  if symbol_size(packet_count) == 2 { width + width % 2 } else { width }
}

pub proof fn narrower_at_higher(
  size: LayerSize,
  low: PacketCount,
  high: PacketCount,
  packet_count: PacketCount,
) {
  require low <= high

  claim stripe_width(size, high, packet_count) <= stripe_width(size, low, packet_count)
}

// The bytes of a packet that no stripe can use: its header and its checksum.
pub fn overhead(sent: Size, left_out: Size) -> Int {
  6 * sent + if left_out == 0 { 19 } else { 21 }
}

// What sending one more layer adds to that. The last one means that the message isn't cut short.
pub fn added_overhead(sent: Size, offered: Size) -> u8 {
  require sent < offered

  u8(overhead(sent + 1, offered - sent - 1) - overhead(sent, offered - sent))
}

pub data Stripe { size: LayerSize, threshold: PacketCount }

// All that a receiver has to know of a plan.
pub type Layout {
  pub readonly packet_count: PacketCount,
  pub readonly packet_size: Size,
  pub readonly stripes: List<Stripe>,
  pub readonly offsets: List<Int>,    // Where each stripe starts, after the header.
  pub readonly left_out: LayerCount,  // How many more layers were offered, and have no stripe.
}
  // An earlier layer never needs more packets than a later one, or more than there are.
  claim every at, stripe in @stripes {
    stripe.threshold <= @packet_count
      and every earlier in 0..at { @stripes[earlier].threshold <= stripe.threshold }
  }
  claim overhead(@stripes.size, @left_out) + total_width(@stripes, @packet_count) <= @packet_size
  claim @stripes.size + @left_out <= max_layers and @offsets.size == @stripes.size
  // Each stripe starts where the one before it ends.
  claim every at, offset in @offsets { offset == total_width(@stripes[..at], @packet_count) }

// The bytes of each packet between its header and its checksum.
pub spec fn Layout.payload_size(self) -> Int { @packet_size - overhead(@stripes.size, @left_out) }

pub spec fn Layout.width(self, at: Int) -> Int {
  stripe = @stripes.get(at) else return 0
  stripe_width(stripe.size, stripe.threshold, @packet_count)
}

pub proof fn stripe_is_inside(layout: Layout, at: Int, end: Int) {
  require 0 <= at < end <= layout.stripes.size
  decreases end

  claim 0 <= layout.offsets[at]
  claim layout.offsets[at] + layout.width(at)
    <= total_width(layout.stripes[..end], layout.packet_count)

  if at < end - 1 { stripe_is_inside(layout, at, end - 1) }
}

pub spec fn total_width(stripes: [Stripe], packet_count: PacketCount) -> Int {
  stripes.sum(stripe => stripe_width(stripe.size, stripe.threshold, packet_count))
}

pub spec fn is_layout(
  packet_count: PacketCount,
  packet_size: Size,
  stripes: [Stripe],
  left_out: LayerCount,
) -> Bool {
  stripes.size + left_out <= max_layers
    and (every at, stripe in stripes {
      stripe.threshold <= packet_count
        and every earlier in 0..at { stripes[earlier].threshold <= stripe.threshold }
    })
    and overhead(stripes.size, left_out) + total_width(stripes, packet_count) <= packet_size
}

// Returns none unless the thresholds are in order and within reach, the stripes fit, and there
// aren't too many layers.
pub fn Layout.of(
  packet_count: PacketCount,
  packet_size: Size,
  take stripes: List<Stripe>,
  left_out: LayerCount,
) -> Layout? {
  claim if result is some(layout) {
    layout.packet_count == packet_count
      and layout.packet_size == packet_size
      and layout.stripes == old stripes
      and layout.left_out == left_out
  }

  claim (result is not none) == is_layout(packet_count, packet_size, old stripes, left_out)

  if stripes.size + left_out > max_layers { return none }

  var offsets = List<Int>(), used = 0, lowest = 1
  for at, stripe in stripes {
    invariant every done in 0..at {
      stripes[done].threshold <= min(lowest, packet_count)
        and every earlier in 0..done { stripes[earlier].threshold <= stripes[done].threshold }
    }

    invariant used == total_width(stripes[..at], packet_count)

    if not (lowest <= stripe.threshold <= packet_count) { return none }
    lowest = stripe.threshold
    offsets.push(used)
    used += stripe_width(stripe.size, stripe.threshold, packet_count)
  }

  if overhead(stripes.size, left_out) + used > packet_size { return none }
  Layout { packet_count, packet_size, stripes, offsets, left_out }
}
