// Anyone can make a checksum match. These edit real packets, or write their own by hand from the
// format's description.

import layercast { Layer, Receiver, plan }
import random
import ./helpers/messages { body_of, random_message, sealed }

data Forgery { packet_count: Int, sizes: List<Int>, thresholds: List<Int>, left_out: Int = 0 }

fn Forgery.payload_size(self) -> Int {
  symbol = if @packet_count > 256 { 2 } else { 1 }
  var bytes = 0
  for at, size in @sizes { bytes += size.ceil_div(@thresholds[at] * symbol) * symbol }
  bytes
}

fn Forgery.packet(self, index: Int, payload_size: Int, edit rng: random.Rng) -> List<u8> {
  var bytes: List<u8> = [if @left_out == 0 { 1 } else { 2 }]
  bytes.put_be64(7)
  bytes.put_be16(u16(@packet_count))
  bytes.put_be16(u16(@sizes.size))
  for at, size in @sizes {
    bytes.put_be32(u32(size))
    bytes.put_be16(u16(@thresholds[at]))
  }

  bytes.put_be16(u16(index))
  if @left_out > 0 { bytes.put_be16(u16(@left_out)) }
  sealed(bytes + List.filled_by(payload_size, _ => u8(rng.below(256))))
}

test "a made-up message of any shape is read as its header says" (seed: u64, is_cut_short: Bool) {
  var rng = random.new(seed)
  for packet_count in [1, 2, 9, 255, 256, 257, 1_000, 65_535] {
    sizes = List.filled_by(1 + rng.below(4), _ => rng.below(3) * rng.below(500))
    thresholds = sizes.map(_ => 1 + rng.below(min(packet_count, 80))).sorted()
    left_out = if is_cut_short { 1 + rng.below(65_000) } else { 0 }
    forgery = Forgery { packet_count, sizes, thresholds, left_out }
    needed = forgery.payload_size()
    payload_size = needed + rng.below(2)

    var receiver = Receiver(), seen = Set<Int>()
    for _ in 0..100 {
      index = if rng.below(9) == 0 { packet_count - 1 } else { rng.below(packet_count) }
      receiver.add(forgery.packet(index, payload_size, edit rng))
      seen.add(index)
      due = thresholds.count(threshold => threshold <= seen.size)
      expect receiver.layers.map(layer => layer.size) == sizes[..due]
      expect receiver.layers_sent() == sizes.size and receiver.layers_left_out() == left_out
      expect (receiver.progress() == :complete) == (due == sizes.size and not is_cut_short)
      expect (receiver.progress() == :cut_short(left_out)) == (due == sizes.size and is_cut_short)
    }

    expect receiver.add(forgery.packet(packet_count, payload_size, edit rng)) fails :damaged
    expect receiver.add(forgery.packet(0, payload_size + 1, edit rng)) fails :other_message
    other = Forgery { ..forgery, left_out: left_out + 1 }
    expect receiver.add(other.packet(0, payload_size, edit rng)) fails :other_message
    if needed > 0 {
      expect receiver.add(forgery.packet(0, needed - 1, edit rng)) fails :damaged
    }
  }
}

test "a small packet can't announce a huge layer" {
  var rng = random.new(1), receiver = Receiver()
  forgery = Forgery { packet_count: 65_535, sizes: [0xffff_ffff], thresholds: [each(1, 2, 65_535)] }
  expect receiver.add(forgery.packet(0, 1_400, edit rng)) fails :damaged
}

test "real packets may be mixed with ones that each have their own edits" (seed: u64) {
  var rng = random.new(seed), receiver = Receiver(), seen = Set<u16?>()
  data = List.filled_by(300, _ => u8(rng.below(256)))
  layers = List.filled_by(rng.below(4), _ => Layer { bytes: data[..rng.below(301)], worth: 1.0 })
  count = 1 + rng.below(12) + 250 * rng.below(2)
  header_size = 15 + 6 * layers.size
  size = header_size + 4 + layers.size * (2 + 600 / count)
  var packets = plan(layers, count, size, List.filled(count + 1, 1.0)).encode(layers)
  rng.shuffle(edit packets)

  for packet in packets + packets {
    var body = body_of(packet)
    for _ in 0..rng.below(3) { body[rng.below(body.size)] ^= u8(1) << rng.below(8) }
    if rng.below(9) == 0 { body.truncate(rng.below(body.size)) }

    before = copy receiver.layers
    is_taken = offer(edit receiver, sealed(body))
    if is_taken {
      seen.add(body.be16(13 + 6 * Int(body.be16(11) else panic("it has a header"))))
    }

    expect receiver.packets_received() == seen.size
    expect receiver.layers[..before.size] == before and (is_taken or receiver.layers == before)
  }
}

fn offer(edit receiver: Receiver, packet: [u8]) -> Bool {
  receiver.add(packet) catch _ { return false }
  true
}

test "a forged message doesn't cause a panic" (edits: List<(u8, u8)>) {
  var receiver = Receiver()
  for packet in random_message(7, [2, 9, 14], 4, 30).packets {
    var body = body_of(packet)
    for (at, byte) in edits.first_items(3) { body[Int(at) % body.size] = byte }

    before = receiver.packets_received()
    receiver.add(sealed(body)) catch _ { expect receiver.packets_received() == before }
  }
}
