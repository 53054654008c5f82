# layercast
Important bytes survive first. This Stet package spreads layered data over equal packets, with stronger protection for earlier layers, so the number of packets that arrive decides how much can be read. It doesn't matter which ones they are.

You give it your layers in order, what each is worth, a packet count and size, and the chances of receiving each number of packets. It decides how many packets each layer should need, which is its *threshold*, and stripes every layer across all the packets with a Reed-Solomon code. Sending them is up to you.

Add it to your project with `stet add PATH/TO/layercast local/layercast`.

```stet
import local/layercast { Layer, Receiver }

fn main() {
  layers = [
    Layer { bytes: "Storm on Friday.", worth: 10.0 },
    Layer { bytes: "Wind from the south at 90 km/h, easing by Sunday night.", worth: 1.0 },
  ]

  // There are 8 packets of 48 bytes, on a link that loses half of them.
  plan = layercast.plan(layers, 8, 48, layercast.independent_loss(8, 0.5))
  packets = plan.encode(layers)
  Console.print("Thresholds: {plan.thresholds()}")

  // The receiver needs nothing but packets.
  var receiver = Receiver()
  for packet in [packets[7], packets[2], packets[5]] {
    receiver.add(packet) catch problem { Log.line("dropped a packet: {problem}") }
  }

  for layer in receiver.layers { Console.print(layer.utf8_lossy()) }
  if receiver.progress() is :needs(more) { Console.print("{more} more would unlock the next.") }
}
```
```text
Thresholds: [2, 7]
Storm on Friday.
4 more would unlock the next.
```

demo/main.stet is a longer example. Build it with `stet build demo/main.stet -o tmp/demo`, and run tmp/demo.

## Calls
| Call | What it does |
|-|-|
| `plan(layers, packet_count, packet_size, chances)` | Returns the best plan. `chances[n]` is the chance that exactly n packets arrive, for n from 0 to `packet_count`, and counts from a log will do. If the layers can't all fit, it fails with `:needs_packet_size(size)`. |
| `independent_loss(packet_count, loss)` | Returns the chances for a link that loses each packet independently. |
| `plan.thresholds()`, `plan.expected_worth` | How many packets each layer needs, and the mean worth of what a receiver will restore. |
| `plan.encode(layers)` | Returns the packets. A plan serves any layers of the sizes that it was made for. |
| `receiver.add(packet)` | Takes a packet, in any order. It ignores a repeat, and fails with `:damaged`, `:unknown_format` or `:other_message`. The first good packet decides which message the receiver is for. |
| `receiver.layers` | The leading layers that have been restored. |
| `receiver.progress()` | `:no_packets`, `:complete`, or `:needs(n)` if any n more would unlock the next layer. |
| `receiver.packets_received()` | How many different packets it has taken. |
| `message_id(packet)` | A number that a message's packets share, for choosing among several receivers. |

## Sizes and speed
A packet spends 19 bytes, and 6 more for each layer, on its header and checksum (packet.stet has the format). A layer takes its size divided by its threshold, rounded up to a whole byte, or to an even number if there are over 256 packets. The header has room for 65,535 packets, 65,535 layers and just under 4 GiB in each layer.

The checksum catches accidents, and not forgery. If someone hostile can send you packets, authenticate each one first.

These times are for one core of an x86-64 server:

| Layers | Data | Packets | Plan | Encode | Receive |
|-|-|-|-|-|-|
| 20 | 189 KB | 256 of 1,400 bytes | 40 ms | 1 ms | 1 ms |
| 10 | 50 MB | 65,535 of 1,400 bytes | 25 ms | 0.5 s | 0.6 s |
| 8 | 36 MB | 64 of 1 MB | 6 ms | 75 ms | 150 ms |

Planning is an exact search, and at worst its time grows with layers × packets × packet size. That shows with many layers in large packets: 50 layers in 256 packets of 65 KB take 6 s, and 1,000 layers in 64 of them take 40 s and 3 GB.

## What's proved
These hold for every call that returns.
- An earlier layer never needs more packets than a later one, or more than there are, and a plan's stripes fit its packet size.
- The search finds the best expected worth among all such plans, and layers are only refused as not fitting if no plan would fit. The search works in whole numbers. Converting your worths and chances to those is only tested, and is designed to cost less than a billionth of the layers' total worth.
- `encode` returns as many packets as you asked for, each of exactly the size that you asked for. That the rows leave room for the checksum is checked on every call.
- A receiver has a layer exactly when it has taken as many different packets as that layer's threshold, and `progress` gives exactly how many are missing for the next.
- A packet that's refused or repeated changes nothing, any other counts as one more, and a layer never changes once it's restored. No bytes can make the packet parser panic.

## What's only tested
- That a restored layer has exactly the bytes that were sent. The erasure code is compared with plain polynomial arithmetic. Whole messages are restored from every subset of 8 packets, and from random orders of up to 65,535.
- That damaged packets and other messages' packets are refused and good ones aren't, and that a forged packet causes no panic after it's parsed.
- `expected_worth`, `independent_loss` and `message_id`.
