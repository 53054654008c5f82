// A camera sends a picture in five layers over a link that loses 70% of its packets. Sending all
// five would put even the preview at risk, so it lets the plan leave out the finest ones.

import layercast { Layer, Receiver }
import random

const packet_count = 64
const packet_size = 1_200
const loss = 0.7

fn main() {
  picture = List.filled_by(60_000, at => u8(at % 251))
  layers = [
    Layer { bytes: picture[..2_000], worth: 50.0 },
    Layer { bytes: picture[2_000..6_000], worth: 25.0 },
    Layer { bytes: picture[6_000..14_000], worth: 13.0 },
    Layer { bytes: picture[14_000..30_000], worth: 8.0 },
    Layer { bytes: picture[30_000..], worth: 4.0 },
  ]

  chances = layercast.independent_loss(packet_count, loss)
  whole = layercast.plan(layers, packet_count, packet_size, chances)
  Console.print("Sending every layer is worth {whole.expected_worth.to_fixed(0)} of 100.")

  required = 1  // Only the preview has to be sent.
  plan = layercast.plan_leading(layers, packet_count, packet_size, chances, required)
  Console.print("Leaving out {plan.layers_left_out()} is worth {plan.expected_worth.to_fixed(0)}.")
  for at, chance in plan.layer_chances {
    Console.print("  Layer {at + 1} gets through {(100.0 * chance).to_fixed(1)}% of the time.")
  }

  // `encode` takes all the layers, even those that the plan leaves out.
  var link = random.new(3), receiver = Receiver()
  for packet in plan.encode(layers) {
    if link.float() >= loss { receiver.add(packet) }
  }

  Console.print("{receiver.packets_received()} packets restored {receiver.layers.size} layers.")
  match receiver.progress() {
    :no_packets => Console.print("Nothing arrived.")
    :needs(more) => Console.print("{more} more would unlock the next.")
    :cut_short(left_out) => Console.print("The picture was cut short, with {left_out} left out.")
    :complete => Console.print("The picture is complete.")
  }
}
