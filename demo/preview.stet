// A camera promises that a picture's preview can be read from any 16 of its 64 packets. Its link
// usually loses 10% of them, but a fade can take many more.

import layercast { Layer, Receiver }

const packet_count = 64
const packet_size = 1_200

fn main() {
  picture = List.filled_by(60_000, at => u8(at % 251))
  layers = [
    Layer { bytes: picture[..2_000], worth: 50.0, limit: 16 },  // It may need at most 16 packets.
    Layer { bytes: picture[2_000..6_000], worth: 25.0 },
    Layer { bytes: picture[6_000..14_000], worth: 13.0 },
    Layer { bytes: picture[14_000..30_000], worth: 8.0 },
    Layer { bytes: picture[30_000..], worth: 4.0 },
  ]

  chances = layercast.independent_loss(packet_count, 0.1)
  plan = layercast.plan(layers, packet_count, packet_size, chances)
  Console.print("Thresholds: {plan.thresholds()}, worth {plan.expected_worth.to_fixed(1)} of 100.")

  // A fade takes the first 48 packets.
  var receiver = Receiver()
  for packet in plan.encode(layers)[48..] { receiver.add(packet) }
  if receiver.layers.first() is some(preview) {
    Console.print(
      "{receiver.packets_received()} packets restored a preview of {preview.size} bytes."
    )
  }
}
