// A packet's bytes. Numbers are big-endian.
//
//     1 byte    the format, which is 1
//     8 bytes   the message's id
//     2 bytes   the number of packets
//     2 bytes   the number of layers
//     6 bytes   for each layer: its size in 4 bytes, and its threshold in 2
//     2 bytes   this packet's index, from 0
//     ...       this packet's row of each layer's stripe, and then zeros
//     4 bytes   the CRC-32C of all the rest

import crc
import cursor
import ./layout { Layout, PacketCount, Stripe }

const format: u8 = 1
const checksum_size = 4

// What all the packets of one message have in common.
pub data Header { id: u64, layout: Layout }

pub data Packet { header: Header, index: u16, payload: [u8] }

pub type PacketError = damaged | unknown_format | other_message

PacketError is Shown {
  fn text(self) -> Text {
    match self {
      :damaged => "the packet is damaged"
      :unknown_format => "the packet is in a format that this version can't read"
      :other_message => "the packet belongs to another message"
    }
  }
}

// Returns a packet as far as its index. Add its rows, and then call `finish`.
pub fn start(header: Header, index: u16) -> List<u8> {
  var bytes: List<u8> = [format]
  bytes.reserve(header.layout.packet_size)
  bytes.put_be64(header.id)
  bytes.put_be16(u16(header.layout.packet_count))
  bytes.put_be16(u16(header.layout.stripes.size))
  for stripe in header.layout.stripes {
    bytes.put_be32(u32(stripe.size))
    bytes.put_be16(u16(stripe.threshold))
  }

  bytes.put_be16(index)
  bytes
}

pub fn finish(edit bytes: List<u8>, packet_size: Size) {
  require bytes.size + checksum_size <= packet_size

  claim bytes.size == packet_size

  bytes.grow_to(packet_size - checksum_size, 0)
  bytes.put_be32(crc.crc32c(0, bytes))
}

pub fn parse(bytes: [u8]) -> Packet fails PacketError {
  claim never panics

  if bytes.size <= checksum_size { fail :damaged }
  body = bytes[..bytes.size - checksum_size]
  if bytes.be32(body.size) != crc.crc32c(0, body) { fail :damaged }
  if body[0] != format { fail :unknown_format }

  parse_fields(body[1..], bytes.size) catch cursor.Error(_) { fail :damaged }
}

// Anyone can make a checksum match, so nothing here is taken on trust.
fn parse_fields(fields: [u8], packet_size: Size) -> Packet {
  var input = cursor.new(fields), stripes = List<Stripe>()
  id = input.be64()
  packet_count = PacketCount.of(input.be16()) else fail PacketError.damaged
  for _ in 0..input.be16() {
    size = input.be32()
    threshold = PacketCount.of(input.be16()) else fail PacketError.damaged
    stripes.push(Stripe { size, threshold })
  }

  index = input.be16()
  if index >= packet_count { fail PacketError.damaged }
  layout = Layout.of(packet_count, packet_size, stripes) else fail PacketError.damaged
  Packet { header: Header { id, layout }, index, payload: input.rest }
}
