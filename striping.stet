// Stripes layers across packets, and puts them together again.
//
// A layer whose threshold is k is padded with zeros and cut into k rows. The first k packets carry
// those as they are, and the others carry rows of the erasure code.

import xxh
import ./erasure
import ./layout { Layout, stripe_width }
import ./packet { Header }
import ./recovery

pub fn encode(layout: Layout, layers: [[u8]]) -> List<List<u8>> {
  require layers.size == layout.stripes.size
  require every at, stripe in layout.stripes { layers[at].size == stripe.size }

  claim result.size == layout.packet_count
  claim every bytes in result { bytes.size == layout.packet_size }

  header = Header { id: message_id(layout, layers), layout }
  indexes = List.filled_by(layout.packet_count, index => u16(index))
  var packets = indexes.map(index => packet.start(header, index))
  for at, stripe in layout.stripes {
    width = stripe_width(stripe.size, stripe.threshold, layout.packet_count)
    if width == 0 { continue }

    var rows = copy layers[at]
    rows.grow_to(stripe.threshold * width, 0)
    coded =
      erasure.interpolate(indexes[..stripe.threshold], rows, indexes[stripe.threshold..], width)
    add_rows(edit packets[..stripe.threshold], rows, width)
    add_rows(edit packets[stripe.threshold..], coded, width)
  }

  for edit bytes in packets { packet.finish(edit bytes, layout.packet_size) }
  packets
}

fn add_rows(edit packets: [List<u8>], rows: [u8], width: Size) {
  for at in 0..packets.size { packets[at].extend(rows[at * width..(at + 1) * width]) }
}

// A hash of the plan and the data, so that a sender has no ids to keep track of.
fn message_id(layout: Layout, layers: [[u8]]) -> u64 {
  var hash = xxh.Xxh64.new()
  hash.add(u64(layout.packet_size).be_bytes())
  hash.add(u16(layout.packet_count).be_bytes())
  for stripe in layout.stripes {
    hash.add(u32(stripe.size).be_bytes())
    hash.add(u16(stripe.threshold).be_bytes())
  }

  for layer in layers { hash.add(layer) }
  hash.digest()
}

// A packet that has been received. Its payload starts with its row of each stripe.
pub data Arrival { index: u16, payload: List<u8> }

// Returns the layer at position `at`, from as many different packets as its threshold.
pub fn decode(layout: Layout, at: Size, arrivals: [Arrival]) -> List<u8> {
  require at < layout.stripes.size, arrivals.size == layout.stripes[at].threshold

  stripe = layout.stripes[at]
  start = layout.offsets[at]
  width = stripe_width(stripe.size, stripe.threshold, layout.packet_count)
  if width == 0 { return [] }

  var rows = List<u8>()
  for arrival in arrivals { rows.extend(arrival.payload[start..start + width]) }

  var layer = recovery.recover(arrivals.map(arrival => arrival.index), rows, width)
  layer.truncate(stripe.size)
  layer
}
