// A research station sends its daily report over a radio link that loses about half of its packets.

import layercast { Layer, Receiver }
import random

const packet_count = 16
const packet_size = 96
const loss = 0.5

const summary = "All 12 crew are well. A storm is due on Friday."
const needs = "We have fuel for 19 days. Please send a generator belt and insulin before the storm."
const science = "Core 7 reached 412 m. The ash at 388 m matches the eruption of 1257, which puts the bottom near the year 1190. Drilling stops until the wind drops."
const gossip = "Ines won the chess final in 61 moves, the greenhouse gave us its first tomato, and a skua has learned to open the kitchen hatch. We've named it Director."

fn main() {
  layers = [
    Layer { bytes: summary, worth: 100.0 },
    Layer { bytes: needs, worth: 40.0 },
    Layer { bytes: science, worth: 10.0 },
    Layer { bytes: gossip, worth: 1.0 },
  ]

  chances = layercast.independent_loss(packet_count, loss)
  plan = layercast.plan(layers, packet_count, packet_size, chances)
  Console.print("The layers need {plan.thresholds()} of {packet_count} packets.")
  Console.print("The expected worth is {plan.expected_worth.to_fixed(1)} of 151.")

  var link = random.new(3), receiver = Receiver()
  for index, packet in plan.encode(layers) {
    if link.float() < loss { continue }

    already_read = receiver.layers.size
    receiver.add(packet)
    Console.print("Packet {index} arrived. {outlook(receiver)}")
    for layer in receiver.layers[already_read..] { Console.print("  > {layer.utf8_lossy()}") }
  }
}

fn outlook(receiver: Receiver) -> Text {
  match receiver.progress() {
    :no_packets => "Nothing has arrived."
    :needs(count) => "Layer {receiver.layers.size + 1} needs {count} more."
    :complete => "The report is complete."
    :cut_short(count) => "The report was cut short, with {count} left out."
  }
}
