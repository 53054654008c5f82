# layercast
Important bytes survive first. layercast is a Stet package for sending a message over a link that loses packets, when some parts of the message matter more than others. A forecast's summary, or a picture's preview, can then be read from just a few packets, and more packets unlock the details. It doesn't matter which packets arrive, only how many.

You split the message into *layers*, with the most important first, and say what each is worth. You also give a packet count, a packet size, and the chances of receiving each number of packets. The package makes a *plan*, which gives each layer a *threshold*: the number of packets that it takes to restore that layer. It picks the thresholds with the best expected worth, and spreads every layer over all the packets with a Reed-Solomon erasure code. Carrying the packets to the receiver is up to you.

## Sending and receiving a message
Make a project, and add the package to it:

```sh
stet new weather tool empty
cd weather
stet add PATH/TO/layercast local/layercast
```

Save this program as src/main.stet, and run it with `stet run`. What it prints is shown below it, as for every example here.

```stet
import local/layercast { Layer, Receiver }

fn main() {
  layers = [
    Layer { bytes: "Storm on Friday.", worth: 10.0 },
    Layer { bytes: "Wind from the south at 90 km/h, easing by Sunday night.", worth: 1.0 },
  ]

  // There are 8 packets of 48 bytes, on a link that loses half of them.
  plan = layercast.plan(layers, 8, 48, layercast.independent_loss(8, 0.5))
  packets = plan.encode(layers)
  Console.print("Thresholds: {plan.thresholds()}")

  // The receiver needs nothing but packets.
  var receiver = Receiver()
  for packet in [packets[7], packets[2], packets[5]] {
    receiver.add(packet) catch problem { Log.line("dropped a packet: {problem}") }
  }

  for layer in receiver.layers { Console.print(layer.utf8_lossy()) }
  if receiver.progress() is :needs(more) { Console.print("{more} more would unlock the next.") }
}
```
```text
Thresholds: [2, 7]
Storm on Friday.
4 more would unlock the next.
```

Three packets arrived, which is enough for the first layer, and four short of the 7 that the second needs.

To ship your program, run `stet release`. The first release takes a few minutes, since it proves some of the package's claims again. For a longer example, run `stet run demo/main.stet` in this package's folder.

## Leaving out the details
`plan` sends every layer, whatever that costs the others. `plan_leading` also takes how many leading layers you require, and leaves out later ones if they don't fit, or the expected worth is better without them. Such a message is *cut short*, and the receiver is told so.

```stet
import local/layercast { Layer, Receiver }

fn main() {
  details = "Wind. ".repeat(20)
  layers = [Layer { bytes: "Storm on Friday.", worth: 10.0 }, Layer { bytes: details, worth: 1.0 }]

  // If both layers were sent, each would need all 8 packets. Only 1 is required.
  plan = layercast.plan_leading(layers, 8, 48, layercast.independent_loss(8, 0.5), 1)
  Console.print("Thresholds: {plan.thresholds()}")

  var receiver = Receiver()
  receiver.add(plan.encode(layers)[5])
  for layer in receiver.layers { Console.print(layer.utf8_lossy()) }
  if receiver.progress() is :cut_short(count) { Console.print("Cut short: {count} left out.") }
}
```
```text
Thresholds: [1]
Storm on Friday.
Cut short: 1 left out.
```

`stet run demo/picture.stet` compares the two ways on a picture.

## Limiting the packets that a layer needs
To promise that a layer can be read from any so many packets, give it a `limit`. Both ways to plan then return the best plan that keeps your limits, with its true expected worth.

```stet
import local/layercast { Layer }

fn main() {
  layers = [
    Layer { bytes: "Storm on Friday.", worth: 10.0, limit: 1 },  // Any 1 packet will restore it.
    Layer { bytes: "Wind from the south at 90 km/h, easing by Sunday night.", worth: 1.0 },
  ]

  // With no limit, the thresholds would be [2, 4].
  plan = layercast.plan(layers, 8, 56, layercast.independent_loss(8, 0.5))
  Console.print("Thresholds: {plan.thresholds()}")
}
```
```text
Thresholds: [1, 7]
```

- An earlier layer never needs more packets than a later one, so a limit holds the earlier layers down too.
- A limit doesn't make a layer required. `plan_leading` may leave the layer out, and then its limit counts for nothing.
- If the required layers can't fit within their limits, planning fails with `:needs_packet_size(size)`.
- A limit at or above the packet count changes nothing. With one below 1, planning fails with `:bad_limit(at)`, where `at` is the layer's position, from 0.
- `encode` fails with `OverLimit { at }` if its plan breaks the limit of a layer that it sends, as can happen if you add a limit after planning. `at` is the first such layer. Plan again to keep it.

`stet run demo/preview.stet` gets a picture's preview through a fade.

## Three things to watch for
### One stray packet claims a receiver
A receiver is for one message, and the first good packet decides which. If that's a stray from another message, it refuses all of yours as `:other_message`. So where messages can mix, keep a receiver for each `message_id`, and drop each one when you're done with it.

```stet
import local/layercast { Layer, Receiver }

fn packets_of(text: Str) -> List<List<u8>> {
  layers = [Layer { bytes: text, worth: 1.0 }]
  layercast.plan(layers, 4, 30, [1.0, 1.0, 1.0, 1.0, 1.0]).encode(layers)
}

fn main() {
  (open, shut) = (packets_of("Gate open"), packets_of("Gate shut"))

  var receivers = Map<u64, Receiver>()
  for packet in [shut[3], open[0], open[2], shut[1]] {
    {
      edit receiver = receivers.get_or_insert(layercast.message_id(packet), Receiver())
      receiver.add(packet)
    } catch problem { Log.line("dropped a packet: {problem}") }
  }

  for _, receiver in receivers {
    for layer in receiver.layers { Console.print(layer.utf8_lossy()) }
  }
}
```
```text
Gate shut
Gate open
```

A single receiver would have refused the middle two packets, and restored only "Gate shut".

### The same content is the same message
A message's id comes from its plan and its data, so sending it again helps to complete the first copy. But if you send "open", "shut" and "open", the third looks like a repeat of the first, and the last news that the receiver has is "shut". To tell them apart, put a sequence number in the first layer.

```stet
import local/layercast { Layer }

fn id_of(text: Str) -> Text {
  layers = [Layer { bytes: text, worth: 1.0 }]
  packets = layercast.plan(layers, 4, 32, [1.0, 1.0, 1.0, 1.0, 1.0]).encode(layers)
  layercast.message_id(packets[0]).hex(16)
}

fn main() {
  for number, state in ["open", "shut", "open"] {
    (plain, numbered) = ("Gate {state}", "{number} Gate {state}")
    Console.print("{plain}: {id_of(plain)}, {numbered}: {id_of(numbered)}")
  }
}
```
```text
Gate open: eac464d5caf4eb64, 0 Gate open: 860ad108133fc846
Gate shut: ea518d22ecb75f3e, 1 Gate shut: 2a47da238e655ed9
Gate open: eac464d5caf4eb64, 2 Gate open: 95fe4a0902e58c6a
```

### `independent_loss` panics on a bad count
`plan` refuses a bad packet count with an error, but `independent_loss` runs before it, and panics. If the count comes from outside your program, check it first with `PacketCount.of`, which returns none unless it's from 1 to 65,535. `Probability.of` checks a loss in the same way.

```stet
import local/layercast { Layer, PacketCount }

fn main() {
  layers = [Layer { bytes: "Storm on Friday.", worth: 1.0 }]
  for wanted in [70_000, 8] {
    if PacketCount.of(wanted) is some(count) {
      plan = layercast.plan(layers, count, 32, layercast.independent_loss(count, 0.5))
      Console.print("Thresholds in {count} packets: {plan.thresholds()}")
    } else {
      Console.print("A message can't have {wanted} packets.")
    }
  }
}
```
```text
A message can't have 70000 packets.
Thresholds in 8 packets: [3]
```

## Calls
| Call | What it does |
|-|-|
| `Layer { bytes, worth, limit }` | A layer to offer. `limit` is the most packets that it may need, and is optional. |
| `plan(layers, packet_count, packet_size, chances)` | Returns the best plan that sends every layer. `chances[n]` is the chance that exactly n packets arrive, for n from 0 to `packet_count`, and counts from a log will do. If the layers can't all fit, it fails with `:needs_packet_size(size)`. |
| `plan_leading(layers, packet_count, packet_size, chances, required)` | Returns the best plan that sends at least the first `required` layers. More layers win an exact tie, but any gain, however small, may leave one out. It fails with `:bad_required_count` unless `required` is from 0 to the number of layers, and with `:needs_packet_size(size)` only if the required ones can't fit. |
| `independent_loss(packet_count, loss)` | Returns the chances for a link that loses each packet independently. It panics unless the count is from 1 to 65,535 and the loss from 0 to 1. |
| `plan.thresholds()`, `plan.expected_worth` | How many packets each sent layer needs, and the mean worth of what a receiver will restore. |
| `plan.layers_left_out()` | How many of the last layers aren't sent. |
| `plan.layer_chances` | For each layer that you offered, the chance that a receiver restores it, which is 0 if it's left out. |
| `plan.encode(layers)` | Returns the packets. Pass every layer that you offered, even those that are left out. It fails with `WrongSizes` unless they have the sizes that the plan was made for, and otherwise with `OverLimit { at }` if a sent layer's limit is below its threshold. |
| `receiver.add(packet)` | Takes a packet, in any order. It ignores a repeat, and fails with `:damaged`, `:unknown_format` or `:other_message`. The first good packet decides which message the receiver is for. |
| `receiver.layers` | The leading layers that have been restored. |
| `receiver.progress()` | `:no_packets`; `:needs(n)` if any n more would unlock the next layer; `:complete` if it has every layer that was offered; or `:cut_short(n)` if it has all that were sent, and n were left out. |
| `receiver.layers_sent()`, `receiver.layers_left_out()` | How many layers were sent, and how many weren't. Both are none until the first good packet. |
| `receiver.packets_received()` | How many different packets it has taken. |
| `message_id(packet)` | A number that a message's packets share, for choosing among several receivers. |

## Limits on size and trust
The packet size includes the header and checksum. They take 19 bytes, or 21 if any layer is left out, and 6 more for each layer that's sent (packets/packet.stet has the format). A layer takes its size divided by its threshold, rounded up to a whole byte, or to an even number if there are over 256 packets. The header has room for 65,535 packets, 65,535 layers and just under 4 GiB in each layer. Those limits apply to layers that are left out too.

The checksum catches accidents, and not forgery. If someone hostile can send you packets, authenticate each one first. About 1 in 2^32 randomly damaged packets gets past the checksum, as do two patterns of damage to 4 neighboring bytes that span its start. Someone who supplies data for two messages, and knows the rest of both, can give them one id in about 2^32 tries.

## Time and memory
These times are for one core of an x86-64 server:

| Layers | Data | Packets | Plan | Encode | Receive |
|-|-|-|-|-|-|
| 20 | 189 KB | 256 of 1,400 bytes | 10 ms | 1 ms | 1 ms |
| 10 | 50 MB | 65,535 of 1,400 bytes | 30 ms | 0.5 s | 0.6 s |
| 8 | 36 MB | 64 of 1 MB | 2 ms | 100 ms | 150 ms |

Planning is an exact search, however large the request. These times are at 10% loss, with worths of 1, 1/2, 1/3 and so on. The memory is beyond that of your layers.

| Layers | Packets | Time | Memory |
|-|-|-|-|
| 3,000 of 12 KB | 64 of 1 MB | 0.2 s | under 50 MB |
| 65,535 of 12 KB | 64 of 22 MB | 3 s | under 100 MB |
| 1,000 of about 120 KB | 10,000 of 21 KB | 2 s | under 100 MB |
| 1,000 of about 1.2 MB | 65,535 of 40 KB | 22 s | 700 MB |

Of 1,000 random requests, with 100 to 3,000 layers in 64 to 256 packets, half took up to 30 ms, nine in ten under 0.4 s, and the slowest 6 s. Limits usually add no time. `plan_leading` usually takes up to about 5 times as long as `plan` does for the layers that it chose.

These requests are costly, and nothing limits their time or memory:
- **Many layers of different sizes in very many packets.** Time and memory grow with layers × packets, as in the table's last two rows. `plan_leading` counts every layer that could fit.
- **10,000 layers or more, where many plans are nearly as good as the best.** Most such requests in up to 256 packets take a few seconds, but about 1 in 40 took over 30 s. At worst, time grows with layers × packets × packet size.
- **Worths and chances that span hundreds of powers of ten,** which make any request several times slower.

A receiver doesn't limit its work. The call of `add` that unlocks a layer does all the work of restoring it. That can take as much time and memory as the whole message calls for, even when few of its packets have arrived. From 1,500 of 65,535 packets, a layer that fills them takes about 45 times the memory that was received: 100 MB and 0.3 s with packets of 1,400 bytes, and 4.4 GB and 20 s with 64 KB. A tiny layer can take 10 ms.

## What's proved
A rule that's proved holds for every input, and Stet's prover checks that it does. proved.stet states the main rules, about the same calls that you make. The proofs assume that memory doesn't run out, and rely on Stet's own libraries.

**Restoring**
- Give a new receiver any of the packets that `encode` returned, in any order and with any repeats. It takes them all, and restores just the sent layers whose thresholds they reach, byte for byte. The proof covers every step, including the erasure code and the packet format.
- If a layer is sent, and had a limit when the plan was made or when you passed it to `encode`, any that many different packets restore it.
- `progress` gives exactly how many more different packets unlock the next layer. It never waits for a layer that was left out.
- It says `:complete` only once the receiver has every layer that you offered. If some were left out, it says `:cut_short` and how many, once the receiver has all the others.
- A receiver's `layers_sent` and `layers_left_out` are none until the first packet, and correct from then on.

**Planning and sending,** with `plan_leading`, or with `plan`, which requires every layer
- The layers that you require are sent, and `plan.layers_left_out()` counts all that aren't sent.
- The plan fits your packet size. No sent layer needs more packets than a later one, more than there are, or more than its limit.
- No plan that keeps those rules has a better expected worth, however many layers it sends. Plans are compared by the exact values of your worths and chances. The rounded number in `plan.expected_worth` is only tested.
- A tie goes to the plan that sends more layers, then to the one that would do better if every count of packets were equally likely, and then to the one with the lower sum of thresholds.
- A request is refused if its packet count, worths, chances, limits or `required` are bad, or its layers are too many or too large for the format. The error is then never `:needs_packet_size`, and `:bad_limit` only names a layer whose limit is below 1.
- Any other request, with a packet size of up to 2^56, is refused only if the required layers can't fit within their limits. The error is then `:needs_packet_size`, with the smallest size at which they would.
- `encode` takes any layers of the sizes that you offered, if the plan keeps the limits of those that it sends, and no others. It reports wrong sizes first, and otherwise the first layer whose limit is broken.
- `encode` returns as many packets as you asked for, each of exactly the size that you asked for. The bytes of a layer that's left out have no effect on them, and nor do the limits that it accepts.

**No crashes or endless loops**
- `plan`, `plan_leading`, `encode`, `Receiver.add` and `message_id` finish, and never panic, whatever you give them. That includes forged packets, whatever a receiver took before. The same goes for `independent_loss`, within its ranges.

**Bad packets**
- A packet is refused if its checksum is wrong, or if its id, plan, size or number of layers left out isn't that of the first one taken.
- A packet that's refused or repeated changes nothing, and any other counts as one more.
- A layer never changes once it's restored.

**Where the proofs stop**
- They leave out running out of stack. This package's recursions have at most 16 levels below their first call, and `plan` also uses those of Stet's big integers.
- How long a call takes, and how much memory, is only measured.
- A damaged packet is only noticed if its 32-bit checksum or its header shows it, and another message's packet if its 64-bit id or its plan differs. One that gets past those, as a forgery can, may put wrong bytes in the layers that are restored after it.

## What's only tested
Tests check these on some inputs, and nothing proves them:
- That flipped bits and cut or lengthened packets are refused, that an id is the first 64 bits of a SHA-256 of the plan and the data, and that a message which differs in one byte, or in the number of layers left out, gets another.
- That the same layers and plan give the same packets, that the packets of earlier versions can still be read, and that their spare room is zeros.
- That `plan_leading` gives the same packets as `plan` where it sends every layer, and that a cut-short message has a new format byte.
- Which of two fully tied plans you get. NOTES.md has the rule.
- That limits which the best plan keeps anyway don't change which of two fully tied plans you get, and that plans with the same thresholds give the same packets, whatever limits they were made with.
- That planning large requests keeps within limits on time and memory, in test/planning_cost.stet.
- That a program which imports the package can be released. slow/release.sh releases each example above and three other callers from a new project, and checks what they print.
- Which error a bad request or packet gets, apart from what's said above.
- The values of `expected_worth`, `layer_chances`, `independent_loss` and `message_id`.

Tests also check the terms that the proofs use. They compare `plan` with every rival plan in whole numbers, for up to 40 layers or 1,000 packets, `plan_leading` likewise for up to 30 layers or 257 packets, both with limits for up to 20 layers or 257 packets, and the erasure code with plain polynomial arithmetic.

## Finding your way around the code
layercast.stet is the only public module, and has or names every call and type above. proved.stet states the rules that take several calls. The rest is private, in four folders:

| Folder | What it does | Where to start |
|-|-|-|
| planning/ | It checks a request, has the search choose its thresholds, and makes a `Plan`. | planning.stet |
| search/ | It finds the best thresholds, as a knapsack problem in whole numbers. | problem.stet, then search.stet |
| packets/ | It lays the layers out in packets, and reads them back. | layout.stet, then packet.stet |
| erasure/ | It has the Reed-Solomon code and its arithmetic, and knows nothing of plans. | erasure.stet |

Each folder keeps its longer proofs in its own proofs/, which you can skip at first. The proofs/found/ at the top has files that Stet saved to prove things sooner.

A message passes through the modules in this order:
1. **Checking.** In planning/, request.stet refuses a bad request, and fitting.stet finds whether the required layers fit. rules.stet says what the proofs mean by both.
2. **Ranking.** choosing.stet has ranking.stet restate the request as a problem, in which a better plan has a higher score. weights.stet turns the worths and chances into whole numbers for that.
3. **Searching.** In search/, knapsack.stet lists the thresholds that are worth trying, and search.stet splits the plans into regions (region.stet). pricing.stet and ceilings.stet rule out most of a region, and frontier.stet searches the rest, with the help of budgets.stet and trail.stet.
4. **Reporting.** Back in planning/, plan.stet makes the `Plan`, and forecast.stet works out its expected worth and chances.
5. **Encoding.** `Plan.encode` calls packets/striping.stet, which gets each layer's code from erasure/erasure.stet, and has packet.stet add the headers and checksums.
6. **Receiving.** packets/receiving.stet collects packets until a layer's threshold is reached. Then striping.stet restores the layer through erasure/recovery.stet.

There are four places for tests:

| Place | What it has | How to run it |
|-|-|-|
| x.tests, beside x.stet | These test one module, and can see its private parts. | `stet test` |
| tests/ | These test the public calls, as a user sees them. tests/helpers/ has what several tests share. | `stet test` |
| test/ | These are programs that try the largest messages, and the cost of planning. | `stet test --scripts` |
| slow/ | release.sh releases programs that import the package. It's too slow for the gate. | `slow/release.sh` |

The gate that a change has to pass is `stet prove --thorough`, and then `stet test --thorough --scripts`. Also run slow/release.sh after any change to the code, the proofs or the examples here. It takes about 15 minutes. SPEC.md has the owner's brief, and NOTES.md the rules that must always hold.

## Updating from an earlier version
Versions without `plan_leading` refuse a cut-short message's packets as `:unknown_format`, so update your receivers before you leave any layers out.

Limits aren't sent, so receivers need no update for them. If your program was written before there were limits, the compiler points out these edits:
- Where a function lists `WrongSizes` after `fails`, or a `match` or a `catch` has to cover all of `encode`'s failures, add `OverLimit`.
- Code that keeps `encode`'s failure as a `WrongSizes`, or passes it on as one, has to `match` on it first.
- `problem.text()` on that failure becomes `"{problem}"`.
- A `match` that names every `PlanError` needs an arm for `:bad_limit`.
- A pattern that takes a `Layer` apart needs `..`.
