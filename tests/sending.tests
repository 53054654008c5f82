import codec
import layercast { Layer, independent_loss, plan }

fn layers_of(texts: [Str]) -> List<Layer> { texts.map(text => Layer { bytes: text, worth: 1.0 }) }

test "there are as many packets as were asked for, each of the size that was asked for" {
  count = each(1, 2, 7, 256, 257)
  size = each(60, 61, 200)
  layers = layers_of(["summary", "", "and the details"])
  packets = plan(layers, count, size, independent_loss(count, 0.3)).encode(layers)
  expect packets.size == count and packets.all(packet => packet.size == size)
}

test "the first packets carry a layer as it is, and the others its code" {
  layers = layers_of(["ab", "cdefg"])
  found = plan(layers, 4, 36, [0.0, 1.0, 1.0, 0.0, 0.0])
  expect found.thresholds() == [1, 2]
  payloads = found.encode(layers).map(packet => codec.hex(packet[27..32]))
  expect payloads == ["6162636465", "6162666700", "6162ca03b0", "6162cf00d5"]
}

test "a plan serves other layers of the same sizes, and no others" {
  found = plan(layers_of(["ab", "cde"]), 2, 40, [1.0, 1.0, 1.0])
  expect found.encode(layers_of(["vw", "xyz"])) succeeds
  expect found.encode(layers_of(["vwx", "yz"])) fails layercast.WrongSizes {}
  expect found.encode(layers_of(["vw"])) fails layercast.WrongSizes {}
}
