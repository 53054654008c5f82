# layercast
Important bytes survive first. This Stet package spreads layered data over equal packets, with stronger protection for earlier layers, so the number of packets that arrive decides how much can be read. It doesn't matter which ones they are.

You give it your layers in order, what each is worth, a packet count and size, and the chances of receiving each number of packets. It decides how many packets each layer should need, which is its *threshold*, and stripes every layer across all the packets with a Reed-Solomon code. Sending them is up to you.

Add it to your project with `stet add PATH/TO/layercast local/layercast`.

```stet
import local/layercast { Layer, Receiver }

fn main() {
  layers = [
    Layer { bytes: "Storm on Friday.", worth: 10.0 },
    Layer { bytes: "Wind from the south at 90 km/h, easing by Sunday night.", worth: 1.0 },
  ]

  // There are 8 packets of 48 bytes, on a link that loses half of them.
  plan = layercast.plan(layers, 8, 48, layercast.independent_loss(8, 0.5))
  packets = plan.encode(layers)
  Console.print("Thresholds: {plan.thresholds()}")

  // The receiver needs nothing but packets.
  var receiver = Receiver()
  for packet in [packets[7], packets[2], packets[5]] {
    receiver.add(packet) catch problem { Log.line("dropped a packet: {problem}") }
  }

  for layer in receiver.layers { Console.print(layer.utf8_lossy()) }
  if receiver.progress() is :needs(more) { Console.print("{more} more would unlock the next.") }
}
```
```text
Thresholds: [2, 7]
Storm on Friday.
4 more would unlock the next.
```

demo/main.stet is a longer example. Build it with `stet build demo/main.stet -o tmp/demo`, and run tmp/demo.

## Calls
| Call | What it does |
|-|-|
| `plan(layers, packet_count, packet_size, chances)` | Returns the best plan. `chances[n]` is the chance that exactly n packets arrive, for n from 0 to `packet_count`, and counts from a log will do. If the layers can't all fit, it fails with `:needs_packet_size(size)`. |
| `independent_loss(packet_count, loss)` | Returns the chances for a link that loses each packet independently. It panics unless the count is from 1 to 65,535 and the loss from 0 to 1. |
| `plan.thresholds()`, `plan.expected_worth` | How many packets each layer needs, and the mean worth of what a receiver will restore. |
| `plan.encode(layers)` | Returns the packets. A plan serves any layers of the sizes that it was made for. |
| `receiver.add(packet)` | Takes a packet, in any order. It ignores a repeat, and fails with `:damaged`, `:unknown_format` or `:other_message`. The first good packet decides which message the receiver is for. |
| `receiver.layers` | The leading layers that have been restored. |
| `receiver.progress()` | `:no_packets`, `:complete`, or `:needs(n)` if any n more would unlock the next layer. |
| `receiver.packets_received()` | How many different packets it has taken. |
| `message_id(packet)` | A number that a message's packets share, for choosing among several receivers. |

## Sizes and speed
A packet spends 19 bytes, and 6 more for each layer, on its header and checksum (packet.stet has the format). A layer takes its size divided by its threshold, rounded up to a whole byte, or to an even number if there are over 256 packets. The header has room for 65,535 packets, 65,535 layers and just under 4 GiB in each layer.

The checksum catches accidents, and not forgery. If someone hostile can send you packets, authenticate each one first.

These times are for one core of an x86-64 server:

| Layers | Data | Packets | Plan | Encode | Receive |
|-|-|-|-|-|-|
| 20 | 189 KB | 256 of 1,400 bytes | 20 ms | 1 ms | 1 ms |
| 10 | 50 MB | 65,535 of 1,400 bytes | 30 ms | 0.5 s | 0.6 s |
| 8 | 36 MB | 64 of 1 MB | 2 ms | 100 ms | 150 ms |

Planning is an exact search, and at worst its time grows with layers × packets × packet size. That shows with many layers in large packets: 50 layers in 256 packets of 65 KB take 3 to 8 s, depending on the chances, and 1,000 layers in 64 of them take 20 to 70 s and 2 GB. Worths and chances that span hundreds of powers of ten make it several times slower.

The call of `add` that unlocks a layer does all the work of restoring it. That can take as much time and memory as the whole message calls for, even when few of its packets have arrived. From 1,500 of 65,535 packets, a layer that fills them takes about 45 times the memory that was received: 100 MB and 0.3 s with packets of 1,400 bytes, and 4.4 GB and 20 s with 64 KB. A tiny layer can take 10 ms.

## What's proved
proved.stet states the main rules, about the same calls that you make. The proofs assume that memory doesn't run out, and rely on Stet's own libraries.

**Restoring**
- Give a new receiver any of the packets that `encode` returned, in any order and with any repeats. It takes them all, and has just the layers whose thresholds they reach, each with exactly the bytes that were sent. That covers every step: the field, both ways of working out the erasure code, where the stripes start, and the packet format.
- `progress` gives exactly how many more different packets unlock the next layer.

**Planning and sending**
- An earlier layer never needs more packets than a later one, or more than there are, and the plan fits your packet size.
- No other such plan has a better expected worth, by the exact values of your worths and chances. Of those that tie, none would do better if every count were equally likely, and of those that still tie, none has a lower sum of thresholds.
- `plan` refuses a request that has a bad number or is past the format's limits. It refuses any other, with a packet size of up to 2^56, only if no plan fits. `:needs_packet_size` then has the smallest size at which one does.
- `encode` takes any layers of the plan's sizes, and no others. It returns as many packets as you asked for, each of exactly the size that you asked for.

**No crashes or endless loops**
- `plan`, `encode`, `Receiver.add` and `message_id` finish, and never panic, whatever you give them. That includes forged packets, whatever a receiver took before. The same goes for `independent_loss`, within its ranges.

**Bad packets**
- A packet is refused if its checksum is wrong, or if its id, plan or size isn't that of the first one taken.
- A packet that's refused or repeated changes nothing, any other counts as one more, and a layer never changes once it's restored.

**Where the proofs stop**
- They leave out running out of stack. This package's recursions have at most 16 levels below their first call, and `plan` also uses those of Stet's big integers.
- How long a call takes, and how much memory, is only measured.
- A damaged packet is only noticed if its 32-bit checksum or its header shows it, and another message's packet if its 64-bit id or its plan differs. One that gets past those, as a forgery can, may put wrong bytes in the layers that are restored after it.

## What's only tested
- That flipped bits and cut or lengthened packets are refused, that an id is the first 64 bits of a SHA-256 of the plan and the data, and that a message which differs in one byte gets another.
- That the same layers and plan give the same packets, that the packets of earlier versions can still be read, and that their spare room is zeros.
- Which error a bad request or packet gets, apart from `:needs_packet_size`.
- The values of `expected_worth`, `independent_loss` and `message_id`.

Tests also check the terms that the proofs use. They compare `plan` with every rival plan in whole numbers, for up to 40 layers or 1,000 packets, and the erasure code with plain polynomial arithmetic.
