// Why each packet has its row of each layer just where `decode` looks for it.

part of striping

proof fn code_is_valid(layout: Layout, at: Int, layer: [u8]) {
  require 0 <= at < layout.stripes.size, layer.size == layout.stripes[at].size

  claim code_of(layout, at, layer).is_valid()
}

spec fn gains_row(after: [u8], before: [u8], code: Code, index: u16) -> Bool {
  before.is_prefix_of(after) and code.has_row(index, after[before.size..])
}

// Whether the bytes are a packet's header, and its rows of the first `count` layers.
spec fn is_started(message: Message, index: u16, bytes: [u8], count: Int) -> Bool {
  opaque

  layout = message.header.layout
  start = packet.header_bytes(message.header, index)
  0 <= count <= layout.stripes.size
    and start.is_prefix_of(bytes)
    and bytes.size == start.size + total_width(layout.stripes[..count], layout.packet_count)
    and message.has_payload(index, bytes[start.size..], count)
}

proof fn payload_grows(message: Message, index: u16, payload: [u8], more: [u8], count: Int) {
  spec layout = message.header.layout

  require 0 <= count <= layout.stripes.size, message.has_payload(index, payload, count)
  require payload.size == total_width(layout.stripes[..count], layout.packet_count)

  claim message.has_payload(index, payload + more, count)

  prove every at in 0..count {
    stripe_in(payload + more, layout, at) == stripe_in(payload, layout, at)
  } by {
    stripe_is_inside(layout, at, count)
  }
}

proof fn row_is_appended(message: Message, index: u16, before: [u8], after: [u8], at: Int) {
  spec layout = message.header.layout

  require 0 <= at < layout.stripes.size, is_started(message, index, before, at)
  require gains_row(after, before, code_of(layout, at, message.layers[at]), index)

  claim is_started(message, index, after, at + 1)

  unfold is_started(message, index, before, at)
  start = packet.header_bytes(message.header, index).size
  row = after[before.size..]
  payload = before[start..] + row
  payload_grows(message, index, before[start..], row, at)
  prove after[start..] == payload and stripe_in(payload, layout, at) == row
  prove message.has_payload(index, payload, at + 1) by {
    unfold message.has_payload(index, payload, at)
    unfold message.has_payload(index, payload, at + 1)
  }

  unfold is_started(message, index, after, at + 1)
}

proof fn leaves_room(message: Message, index: u16, bytes: [u8]) {
  require is_started(message, index, bytes, message.layers.size)

  claim bytes.size + 4 <= message.header.layout.packet_size
}

proof fn is_finished(message: Message, index: u16, started: [u8], bytes: [u8]) {
  spec layout = message.header.layout
  spec zeros = repeated_byte(0, max(layout.packet_size - 4 - started.size, 0))

  require index < layout.packet_count, is_started(message, index, started, message.layers.size)
  require bytes == packet.sealed(started + zeros)

  claim message.has_packet(index, bytes)

  unfold is_started(message, index, started, message.layers.size)
  start = packet.header_bytes(message.header, index)
  payload_grows(message, index, started[start.size..], zeros, message.layers.size)
  written = Written { header: message.header, index, payload: started[start.size..] + zeros }
  prove started + zeros == start + written.payload
  prove bytes == packet.bytes_of(written.header, written.index, written.payload)
  unfold message.has_packet(index, bytes)
}

proof fn arrivals_are_enough(message: Message, at: Int, arrivals: [Arrival], rows: [u8]) {
  spec layout = message.header.layout
  spec width = layout.width(at)

  require 0 <= at < layout.stripes.size, arrivals.size == layout.stripes[at].threshold
  require are_arrivals(arrivals, layout), message.has_arrivals(arrivals)
  require rows.size == arrivals.size * width
  require every from, arrival in arrivals {
    row_of(rows, from, width) == stripe_in(arrival.payload, layout, at)
  }

  claim recovery.is_enough(
    code_of(layout, at, message.layers[at]),
    arrivals.map(arrival => arrival.index),
    rows,
    width,
  )

  code = code_of(layout, at, message.layers[at])
  code_is_valid(layout, at, message.layers[at])
  prove every from, arrival in arrivals {
    code.has_row(arrival.index, row_of(rows, from, width))
  } by {
    unfold message.has_payload(arrival.index, arrival.payload, message.layers.size)
  }
}
