// Stripes layers across packets, and puts them together again.
//
// A layer whose threshold is k is padded with zeros and cut into k rows. The first k packets carry
// those as they are, and the others carry rows of the erasure code.

part proofs/striping

import sha256
import ../erasure/erasure
import ../erasure/proofs/columns { row_of }
import ../erasure/recovery { Code }
import ./layout { Layout, stripe_is_inside, stripe_width, total_width }
import ./packet { Header, Written }

// What a sender sends, and a receiver should get.
pub spec data Message { header: Header, layers: List<List<u8>> }
  where layers.size == header.layout.stripes.size,
    every at, stripe in header.layout.stripes { layers[at].size == stripe.size }

pub spec fn Message.has_packets(self, packets: [List<u8>]) -> Bool {
  packets.size == @header.layout.packet_count
    and every index, bytes in packets { @has_packet(u16(index), bytes) }
}

// Whether the bytes are a packet with this header and index, and with its row of each layer's code.
pub spec fn Message.has_packet(self, index: u16, bytes: [u8]) -> Bool {
  opaque

  any written: Written {
    written.header == @header
      and written.index == index
      and bytes == packet.bytes_of(written.header, written.index, written.payload)
      and @has_payload(index, written.payload, @layers.size)
  }
}

// Whether a packet's payload has its rows of the first `count` layers.
pub spec fn Message.has_payload(self, index: u16, payload: [u8], count: Int) -> Bool {
  opaque

  layout = @header.layout
  every at, layer in @layers {
    at >= count or code_of(layout, at, layer).has_row(index, stripe_in(payload, layout, at))
  }
}

spec fn code_of(layout: Layout, at: Int, layer: [u8]) -> Code {
  threshold = layout.stripes.get(at)?.threshold else 1
  width = layout.width(at)
  padding = repeated_byte(0, max(threshold * width - layer.size, 0))
  Code { data: layer + padding, threshold, width, packet_count: layout.packet_count }
}

spec fn stripe_in(payload: [u8], layout: Layout, at: Int) -> [u8] {
  start = layout.offsets.get(at) else return []
  end = start + layout.width(at)
  if 0 <= start <= end <= payload.size { payload[start..end] } else { [] }
}

pub fn encode(layout: Layout, layers: [[u8]]) -> List<List<u8>> {
  require layers.size == layout.stripes.size
  require every at, stripe in layout.stripes { layers[at].size == stripe.size }

  claim result.size == layout.packet_count
  claim every bytes in result { bytes.size == layout.packet_size }
  claim any message: Message {
    message.header.layout == layout and message.layers == layers and message.has_packets(result)
  }

  header = Header { id: hash_message(layout, layers), layout }
  spec sent = Message { header, layers }
  indexes = List.filled_by(layout.packet_count, index => u16(index))
  var packets = indexes.map(index => packet.start(header, index))
  prove every index, bytes in packets { is_started(sent, u16(index), bytes, 0) }
  for at, layer in layers {
    invariant every index, bytes in packets { is_started(sent, u16(index), bytes, at) }

    spec before = packets
    add_stripe(edit packets, indexes, layout, at, layer)
    prove every index, bytes in packets { is_started(sent, u16(index), bytes, at + 1) } by {
      row_is_appended(sent, u16(index), before[index], bytes, at)
    }
  }

  spec started = packets
  for index in 0..packets.size {
    invariant every done in 0..index {
      sent.has_packet(u16(done), packets[done]) and packets[done].size == layout.packet_size
    }

    invariant every later in index..packets.size { packets[later] == started[later] }

    proof leaves_room(sent, u16(index), started[index])
    packet.finish(edit packets[index], layout.packet_size)
    proof is_finished(sent, u16(index), started[index], packets[index])
  }

  prove sent.has_packets(packets)
  packets
}

fn add_stripe(edit packets: [List<u8>], indexes: [u16], layout: Layout, at: Size, layer: [u8]) {
  require at < layout.stripes.size, layer.size == layout.stripes[at].size
  require packets.size == layout.packet_count, indexes.size == packets.size
  proved require every position, index in indexes { index == position }

  claim every index, bytes in packets {
    gains_row(bytes, (old packets)[index], code_of(layout, at, layer), u16(index))
  }

  spec code = code_of(layout, at, layer)
  proof code_is_valid(layout, at, layer)
  threshold = layout.stripes[at].threshold
  width = stripe_width(layer.size, threshold, layout.packet_count)
  if width == 0 { return }

  var rows = copy layer
  rows.grow_to(threshold * width, 0)
  coded = erasure.interpolate(indexes[..threshold], rows, indexes[threshold..], width)
  proof {
    prove rows == code.data
    prove every index in 0..threshold { code.has_row(u16(index), row_of(rows, index, width)) } by {
      recovery.data_is_in_code(code, u16(index))
    }

    recovery.interpolation_gives_rows(code, indexes[..threshold], rows, indexes[threshold..], coded)
  }

  add_rows(edit packets[..threshold], rows, width)
  add_rows(edit packets[threshold..], coded, width)
  prove every index, bytes in packets {
    gains_row(bytes, (old packets)[index], code, u16(index))
  } by {
    row = if index < threshold {
      row_of(rows, index, width)
    } else {
      row_of(coded, index - threshold, width)
    }

    prove bytes == (old packets)[index] + row
    prove code.has_row(u16(index), row)
  }
}

fn add_rows(edit packets: [List<u8>], rows: [u8], width: Size) {
  require rows.size == packets.size * width

  claim every at, bytes in packets { bytes == (old packets)[at] + row_of(rows, at, width) }

  for at in 0..packets.size { packets[at].extend(rows[at * width..at * width + width]) }
}

// A hash of the plan and the data, so that a sender has no ids to keep track of. With a weaker
// hash, whoever supplied a few of the bytes could give a message the id of another.
fn hash_message(layout: Layout, layers: [[u8]]) -> u64 {
  var hash = sha256.Sha256.new()
  hash.add(u64(layout.packet_size).be_bytes())
  hash.add(u16(layout.packet_count).be_bytes())
  for stripe in layout.stripes {
    hash.add(u32(stripe.size).be_bytes())
    hash.add(u16(stripe.threshold).be_bytes())
  }

  for layer in layers { hash.add(layer) }

  // These 2 bytes can't be mistaken for one more layer, which would add at least 6.
  if layout.left_out > 0 { hash.add(u16(layout.left_out).be_bytes()) }
  hash.digest().be64(0) else panic("a digest has 32 bytes")
}

// A packet that has been received. Its payload starts with its row of each stripe.
pub data Arrival { index: u16, payload: List<u8> }

// Whether these are different packets, and the layout allows each. They may still be forged.
pub spec fn are_arrivals(arrivals: [Arrival], layout: Layout) -> Bool {
  every at, arrival in arrivals {
    packet.is_well_formed(layout, arrival.index, arrival.payload)
      and every earlier in 0..at { arrivals[earlier].index != arrival.index }
  }
}

pub spec fn Message.has_arrivals(self, arrivals: [Arrival]) -> Bool {
  every arrival in arrivals { @has_payload(arrival.index, arrival.payload, @layers.size) }
}

// Returns the layer at position `at`, from as many different packets as its threshold.
pub fn decode(layout: Layout, at: Size, arrivals: [Arrival]) -> List<u8> {
  require at < layout.stripes.size, arrivals.size == layout.stripes[at].threshold
  proved require are_arrivals(arrivals, layout)

  claim never panics except ["deep recursion"]
  claim every message: Message {
    if message.header.layout == layout and message.has_arrivals(arrivals) {
      result == message.layers[at]
    }
  }

  stripe = layout.stripes[at]
  width = stripe_width(stripe.size, stripe.threshold, layout.packet_count)
  if width == 0 { return [] }

  proof stripe_is_inside(layout, at, layout.stripes.size)
  rows = gather(arrivals, layout.offsets[at], width)
  known = arrivals.map(arrival => arrival.index)
  var layer = recovery.recover(known, rows, width)
  prove every message: Message {
    if message.header.layout == layout and message.has_arrivals(arrivals) {
      layer[..stripe.size] == message.layers[at]
    }
  } by {
    arrivals_are_enough(message, at, arrivals, rows)
    prove layer == code_of(layout, at, message.layers[at]).data
  }

  layer.truncate(stripe.size)
  layer
}

// Returns each packet's row of one stripe, one after another.
fn gather(arrivals: [Arrival], start: Size, width: Size) -> List<u8> {
  require arrivals.size <= 65_535, 0 < width <= 1 << 32
  proved require every arrival in arrivals { start + width <= arrival.payload.size }

  claim never panics
  claim result.size == arrivals.size * width
  claim every at, arrival in arrivals {
    row_of(result, at, width) == arrival.payload[start..start + width]
  }

  var rows = List<u8>()
  for arrival in arrivals { rows.extend(arrival.payload[start..start + width]) }
  rows
}
