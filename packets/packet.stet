// A packet's bytes. Numbers are big-endian.
//
//     1 byte    the format, which is 1 for a whole message, and 2 for one that's cut short
//     8 bytes   the message's id
//     2 bytes   the number of packets
//     2 bytes   the number of layers that are sent
//     6 bytes   for each of those: its size in 4 bytes, and its threshold in 2
//     2 bytes   this packet's index, from 0
//     2 bytes   only in format 2: the number of layers that are left out, which is at least 1
//     ...       this packet's row of each layer's stripe, and then zeros
//     4 bytes   the CRC-32C of all the rest

part proofs/packet

import crc
import cursor
import ./layout { LayerCount, Layout, PacketCount, Stripe }

const whole_format: u8 = 1
const cut_short_format: u8 = 2
const checksum_size = 4

// What all the packets of one message have in common.
pub data Header { id: u64, layout: Layout }

pub data Packet { header: Header, index: u16, payload: [u8] }

pub type PacketError = damaged | unknown_format | other_message

PacketError is Shown {
  fn text(self) -> Text {
    match self {
      :damaged => "the packet is damaged"
      :unknown_format => "the packet is in a format that this version can't read"
      :other_message => "the packet belongs to another message"
    }
  }
}

// The packet's bytes, as the table above gives them.
pub spec fn bytes_of(header: Header, index: u16, payload: [u8]) -> [u8] {
  sealed(header_bytes(header, index) + payload)
}

pub spec fn sealed(body: [u8]) -> [u8] { body + big_endian_bytes(crc.crc32c_of(0, body), 4) }

pub spec fn header_bytes(header: Header, index: u16) -> [u8] {
  opaque

  claim result.size
    == 6 * header.layout.stripes.size + if header.layout.left_out == 0 { 15 } else { 17 }

  [format_of(header.layout)] + fields_bytes(header, index)
}

spec fn fields_bytes(header: Header, index: u16) -> [u8] {
  big_endian_bytes(header.id, 8)
    + big_endian_bytes(header.layout.packet_count, 2)
    + big_endian_bytes(header.layout.stripes.size, 2)
    + stripes_bytes(header.layout.stripes)
    + big_endian_bytes(index, 2)
    + if header.layout.left_out == 0 { [] } else { big_endian_bytes(header.layout.left_out, 2) }
}

spec fn stripes_bytes(stripes: [Stripe]) -> [u8] {
  claim result.size == 6 * stripes.size

  last = stripes.last() else return []
  stripes_bytes(stripes[..stripes.size - 1])
    + big_endian_bytes(last.size, 4)
    + big_endian_bytes(last.threshold, 2)
}

// Whether the index and the payload's size are ones that the layout allows.
pub spec fn is_well_formed(layout: Layout, index: u16, payload: [u8]) -> Bool {
  index < layout.packet_count and payload.size == layout.payload_size()
}

fn format_of(layout: Layout) -> u8 {
  if layout.left_out == 0 { whole_format } else { cut_short_format }
}

// Returns a packet as far as its payload. Add its rows, and then call `finish`.
pub fn start(header: Header, index: u16) -> List<u8> {
  claim result == header_bytes(header, index)

  var bytes: List<u8> = [format_of(header.layout)]
  bytes.reserve(header.layout.packet_size)
  bytes.put_be64(header.id)
  bytes.put_be16(u16(header.layout.packet_count))
  bytes.put_be16(u16(header.layout.stripes.size))
  put_stripes(edit bytes, header.layout.stripes)
  bytes.put_be16(index)
  if header.layout.left_out > 0 { bytes.put_be16(u16(header.layout.left_out)) }
  bytes
}

fn put_stripes(edit bytes: List<u8>, stripes: [Stripe]) {
  claim bytes == old bytes + stripes_bytes(stripes)

  for stripe in stripes {
    bytes.put_be32(u32(stripe.size))
    bytes.put_be16(u16(stripe.threshold))
  }
}

pub fn finish(edit bytes: List<u8>, packet_size: Size) {
  require bytes.size + checksum_size <= packet_size
  proved require bytes.size + checksum_size <= packet_size

  claim bytes.size == packet_size
  claim bytes == sealed(old bytes + repeated_byte(0, packet_size - checksum_size - old bytes.size))

  bytes.grow_to(packet_size - checksum_size, 0)
  bytes.put_be32(crc.crc32c(0, bytes))
}

pub spec data Written { header: Header, index: u16, payload: List<u8> }
  where is_well_formed(header.layout, index, payload)

pub spec fn Written.is_read_as(self, packet: Packet) -> Bool {
  packet.header == @header and packet.index == @index and packet.payload == @payload
}

pub fn parse(bytes: [u8]) -> Packet fails PacketError {
  claim never panics
  claim if succeeds {
    is_well_formed(result.header.layout, result.index, result.payload)
  }

  // Nothing is accepted unless its checksum is right.
  claim if succeeds {
    bytes.size > 4 and bytes.be32(bytes.size - 4) == crc.crc32c_of(0, bytes[..bytes.size - 4])
  }

  // A packet reads back as it was written.
  claim every written: Written {
    if bytes == bytes_of(written.header, written.index, written.payload) {
      succeeds and written.is_read_as(result)
    }
  }

  prove every written: Written {
    if bytes == bytes_of(written.header, written.index, written.payload) {
      is_framed(bytes, written)
    }
  } by {
    written_is_framed(bytes, written)
  }

  if bytes.size <= checksum_size { fail :damaged }
  body = bytes[..bytes.size - checksum_size]
  if bytes.be32(body.size) != crc.crc32c(0, body) { fail :damaged }
  format = body[0]
  if format != whole_format and format != cut_short_format { fail :unknown_format }

  parse_fields(format, body[1..], bytes.size) catch cursor.Error(_) { fail :damaged }
}

// Anyone can make a checksum match, so nothing here is taken on trust.
fn parse_fields(format: u8, fields: [u8], packet_size: Size) -> Packet {
  claim never panics
  claim if succeeds and packet_size == fields.size + 5 {
    is_well_formed(result.header.layout, result.index, result.payload)
  }

  claim every written: Written {
    if format == format_of(written.header.layout)
        and has_fields(fields, written)
        and packet_size == written.header.layout.packet_size {
      succeeds and written.is_read_as(result)
    }
  }

  var input = cursor.new(fields)
  id = input.be64()
  packet_count = PacketCount.of(input.be16()) else fail PacketError.damaged
  stripe_count = input.be16()
  stripes = read_stripes(edit input, stripe_count)
  index = input.be16()
  if index >= packet_count { fail PacketError.damaged }
  left_out: LayerCount = if format == cut_short_format { input.be16() } else { 0 }
  layout = Layout.of(packet_count, packet_size, stripes, left_out) else fail PacketError.damaged
  if format != format_of(layout) { fail PacketError.damaged }

  Packet { header: Header { id, layout }, index, payload: input.rest }
}

fn read_stripes(edit input: cursor.Cursor, count: u16) -> List<Stripe> {
  claim never panics
  claim if succeeds {
    result.size == count
      and 6 * count <= old input.rest.size
      and input.rest == (old input.rest)[6 * count..]
  }

  claim every written: List<Stripe> {
    if written.size == count and has_stripes(old input.rest, written) {
      succeeds and result == written
    }
  }

  var stripes = List<Stripe>()
  for at in 0..Int(count) {
    invariant 6 * at <= old input.rest.size and input.rest == (old input.rest)[6 * at..]
    invariant every done, stripe in stripes { has_stripe(old input.rest, done, stripe) }

    size = input.be32()
    threshold = input.be16()

    stripes.push(Stripe {
      size,
      threshold: PacketCount.of(threshold) else fail PacketError.damaged,
    })
  }

  stripes
}
