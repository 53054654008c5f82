import codec
import layercast { Layer, Receiver, independent_loss, plan }
import xxh
import ./helpers/messages { body_of, sealed }

fn text_layers(texts: [Str]) -> List<Layer> { texts.map(text => Layer { bytes: text, worth: 1.0 }) }

test "there are as many packets as were asked for, each of the size that was asked for" {
  count = each(1, 2, 7, 256, 257)
  size = each(60, 61, 200)
  layers = text_layers(["summary", "", "and the details"])
  packets = plan(layers, count, size, independent_loss(count, 0.3)).encode(layers)
  expect packets.size == count and packets.all(packet => packet.size == size)
}

test "the first packets carry a layer as it is, and the others its code" {
  layers = text_layers(["ab", "cdefg"])
  found = plan(layers, 4, 36, [0.0, 1.0, 1.0, 0.0, 0.0])
  expect found.thresholds() == [1, 2]
  payloads = found.encode(layers).map(packet => codec.hex(packet[27..32]))
  expect payloads == ["6162636465", "6162666700", "6162ca03b0", "6162cf00d5"]
}

test "a plan serves other layers of the same sizes, and no others" {
  found = plan(text_layers(["ab", "cde"]), 2, 40, [1.0, 1.0, 1.0])
  expect found.encode(text_layers(["vw", "xyz"])) succeeds
  expect found.encode(text_layers(["vwx", "yz"])) fails layercast.WrongSizes {}
  expect found.encode(text_layers(["vw"])) fails layercast.WrongSizes {}
}

test "room that no stripe uses is filled with zeros" {
  layers = text_layers(["ab", "cde"])
  for packet in plan(layers, 3, 50, [1.0, 1.0, 1.0, 1.0]).encode(layers) {
    expect packet[27..46] == "abcde".bytes + List.filled(14, u8(0))
  }
}

fn sample_packets(count: Int) -> List<List<u8>> {
  data = List.filled_by(count * 20, at => u8.wrap(at * at / 7))
  layers = [Layer { bytes: data[..count * 3], worth: 1.0 }, Layer { bytes: data, worth: 1.0 }]
  plan(layers, count, 71, List.filled(count + 1, 1.0)).encode(layers)
}

// These ids were worked out with Python's hashlib.
test "an id is the start of the SHA-256 of the plan and the data" {
  (count, id) = each((5, "3a0fe6e3d8f6b062"), (256, "851319e00e2d35ff"), (600, "9abe708f58951ad2"))
  expect sample_packets(count).all(packet => codec.hex(packet[1..9]) == id)
}

fn with_id(packet: [u8], id: u64) -> List<u8> {
  sealed(concat([packet[..1], id.be_bytes(), body_of(packet)[9..]]))
}

// A sender and a receiver that changed alike would still agree, but not with an earlier release.
test "given their id, the packets are the first release's, and can still be read" {
  (count, id, digest) = each(
    (5, u64(0x265d_955f_a35b_b3b4), "2e7c6e48f9c172b4"),
    (256, u64(0x8d7a_4ce7_226e_db7a), "b88dfc8c71e38514"),
    (600, u64(0x307b_7dad_3256_99e8), "e8cd2bc8487aa86b"),
  )

  var hash = xxh.Xxh64.new(), receiver = Receiver()
  for packet in sample_packets(count).map(packet => with_id(packet, id)) {
    hash.add(packet)
    receiver.add(packet)
  }

  expect hash.digest().hex(16) == digest and receiver.progress() == :complete
}
