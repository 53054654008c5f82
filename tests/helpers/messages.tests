// Encoded messages, and the checksum that a packet needs once a test has changed it.

import crc
import layercast { Layer, plan }
import random

pub data Message { layers: List<List<u8>>, thresholds: List<Int>, packets: List<List<u8>> }

pub fn message_of(contents: [List<u8>], packet_count: Int, room: Int) -> Message {
  layers = List.filled_by(contents.size, at => Layer {
    bytes: contents[at],
    worth: 1.0 / F64(1 + at * at),
  })

  size = 19 + 6 * layers.size + room
  found = plan(layers, packet_count, size, List.filled(packet_count + 1, 1.0))
  Message { layers: contents, thresholds: found.thresholds(), packets: found.encode(layers) }
}

pub fn random_message(seed: u64, sizes: [Size], packet_count: Int, room: Int) -> Message {
  var rng = random.new(seed)
  message_of(sizes.map(size => List.filled_by(size, _ => u8(rng.below(256)))), packet_count, room)
}

// Returns a packet without its checksum.
pub fn body_of(packet: [u8]) -> List<u8> { copy packet[..packet.size - 4] }

// Returns the body with a checksum that matches, as the format describes it.
pub fn sealed(body: [u8]) -> List<u8> { concat([body, crc.crc32c(0, body).be_bytes()]) }
