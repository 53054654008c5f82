// How layers share a packet. Each layer has a stripe, which is the same run of bytes in every
// packet. The fewer packets a layer needs, the wider its stripe has to be.

// These limits are what the fields of a packet's header can hold.
pub const max_packets = 65_535
pub const max_layers = 65_535
pub const max_layer_size = 0xffff_ffff

pub type PacketCount = Int where 1 <= it <= max_packets
pub type LayerSize = Int where 0 <= it <= max_layer_size

// The erasure code needs a different symbol for each packet, so a byte is enough for up to 256.
pub fn symbol_size(packet_count: PacketCount) -> Int {
  if packet_count <= 256 { 1 } else { 2 }
}

// The fewest bytes, in whole symbols, that each packet needs for `threshold` of them to hold a
// layer.
pub fn stripe_width(size: LayerSize, threshold: PacketCount, packet_count: PacketCount) -> Size {
  width = size.ceil_div(threshold)
  if symbol_size(packet_count) == 2 { width + width % 2 } else { width }
}
