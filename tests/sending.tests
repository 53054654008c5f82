import codec
import layercast { Layer, independent_loss, plan }
import xxh

fn layers_of(texts: [Str]) -> List<Layer> { texts.map(text => Layer { bytes: text, worth: 1.0 }) }

test "there are as many packets as were asked for, each of the size that was asked for" {
  count = each(1, 2, 7, 256, 257)
  size = each(60, 61, 200)
  layers = layers_of(["summary", "", "and the details"])
  packets = plan(layers, count, size, independent_loss(count, 0.3)).encode(layers)
  expect packets.size == count and packets.all(packet => packet.size == size)
}

test "the first packets carry a layer as it is, and the others its code" {
  layers = layers_of(["ab", "cdefg"])
  found = plan(layers, 4, 36, [0.0, 1.0, 1.0, 0.0, 0.0])
  expect found.thresholds() == [1, 2]
  payloads = found.encode(layers).map(packet => codec.hex(packet[27..32]))
  expect payloads == ["6162636465", "6162666700", "6162ca03b0", "6162cf00d5"]
}

test "a plan serves other layers of the same sizes, and no others" {
  found = plan(layers_of(["ab", "cde"]), 2, 40, [1.0, 1.0, 1.0])
  expect found.encode(layers_of(["vw", "xyz"])) succeeds
  expect found.encode(layers_of(["vwx", "yz"])) fails layercast.WrongSizes {}
  expect found.encode(layers_of(["vw"])) fails layercast.WrongSizes {}
}

test "room that no stripe uses is filled with zeros" {
  layers = layers_of(["ab", "cde"])
  for packet in plan(layers, 3, 50, [1.0, 1.0, 1.0, 1.0]).encode(layers) {
    expect packet[27..46] == "abcde".bytes + List.filled(14, u8(0))
  }
}

// A sender and a receiver that changed alike would still agree, but not with an earlier release.
test "the packets stay the same from one release to the next" {
  (count, digest) =
    each((5, "2e7c6e48f9c172b4"), (256, "b88dfc8c71e38514"), (600, "e8cd2bc8487aa86b"))
  data = List.filled_by(count * 20, at => u8.wrap(at * at / 7))
  layers = [Layer { bytes: data[..count * 3], worth: 1.0 }, Layer { bytes: data, worth: 1.0 }]
  packets = plan(layers, count, 71, List.filled(count + 1, 1.0)).encode(layers)
  var hash = xxh.Xxh64.new()
  for packet in packets { hash.add(packet) }
  expect hash.digest().hex(16) == digest
}
