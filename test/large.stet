// Sends messages at the format's limits through the built package, and prints how long each took.

import layercast { Layer, Receiver }
import random

// `limits` has one for each of the first few layers, or for all.
fn deliver(
  sizes: [Int],
  packet_count: Int,
  packet_size: Int,
  required: Int? = none,
  limits: [Int] = [],
) {
  var rng = random.new(1), order = List.filled_by(packet_count, index => index)
  rng.shuffle(edit order)
  contents = sizes.map(size => List.filled_by(size, _ => u8(rng.below(256))))
  layers = List.filled_by(sizes.size, at => Layer {
    bytes: contents[at],
    worth: 1.0 / F64(at + 1),
    limit: limits.get(at),
  })

  start = Clock.monotonic()
  chances = List.filled(packet_count + 1, 1.0)
  plan = if required is some(count) {
    layercast.plan_leading(layers, packet_count, packet_size, chances, count)
  } else {
    layercast.plan(layers, packet_count, packet_size, chances)
  }

  planned = Clock.monotonic()
  packets = plan.encode(layers)
  encoded = Clock.monotonic()

  thresholds = plan.thresholds()
  for at, limit in limits.first_items(thresholds.size) {
    if thresholds[at] > limit { panic("a layer needs more packets than its limit") }
  }

  var receiver = Receiver()
  for earlier, index in order {
    receiver.add(packets[index])
    due = thresholds.partition_point(threshold => threshold <= earlier + 1)
    if receiver.layers.size != due { panic("a layer came early or late") }
  }

  sent = sizes.size - plan.layers_left_out()
  if sent < (required else sizes.size) { panic("a required layer was left out") }
  if receiver.layers != contents[..sent] { panic("a layer wasn't restored exactly") }
  Console.print(
    "{sent} of {sizes.size} layers, {sizes[..sent].sum()} bytes, {packet_count} packets of {packet_size}"
  )
  Console.print(
    "  plan {planned - start}, encode {encoded - planned}, receive {Clock.monotonic() - encoded}"
  )
}

fn main() {
  deliver(List.filled_by(20, at => 900 * (at + 1)), 256, 1_400)
  deliver(List.filled_by(10, at => 900_000 * (at + 1)), 65_535, 1_400)
  deliver(List.filled_by(8, at => 1_000_000 * (at + 1)), 64, 1_000_000)
  deliver(List.filled(65_535, 1), 3, 460_000)

  deliver(List.filled_by(10, at => 900_000 * (at + 1)), 65_535, 1_400, required: 1)
  deliver(List.filled(65_535, 1), 3, 450_000, required: 0)

  deliver(List.filled_by(10, at => 900_000 * (at + 1)), 65_535, 1_400, limits: [2_000, 30_000])
  deliver(
    List.filled(65_535, 1),
    3,
    450_000,
    required: 0,
    limits: List.filled_by(65_535, at => 1 + at % 3),
  )
}
