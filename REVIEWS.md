# Reviews
## 2027-01-08, after limits were added
I found one bug, which is about time. I found no wrong plan, wrong byte or panic.

### Bug: one limit makes `plan_leading` take over a minute instead of 2 seconds
The input is 3 MB in 1,000 equal layers, of which the first 101 have to be readable from a quarter of the packets:

```stet
import local/layercast { Layer }

fn main() {
  bytes = List.filled(3_000, u8(0))
  layers = List.filled_by(1_000, at => Layer {
    bytes,
    worth: 1.0,
    limit: if at == 100 { 64 } else { none },
  })

  plan = layercast.plan_leading(layers, 256, 20_000, layercast.independent_loss(256, 0.1), 1)
  Console.print("{plan.thresholds().size} layers, worth {plan.expected_worth.to_fixed(3)}")
}
```

**The right answer** is 832 layers, worth 831.285, in a few seconds. README.md says "Planning with limits takes about as long as without, or less", and without the limit this takes under 2 s. `plan` finds the same thresholds in 1 s, given just those 832 layers and the same room, which is packets of 19,998 bytes.

**The program** gave that plan after 65 to 88 s. Requiring 832 layers didn't help. These are also at 10% loss, with every worth 1, and 1 layer required:

| Layers | Packets | Limit | Time without it | Time with it |
|-|-|-|-|-|
| 300 of 10,000 bytes | 64 of 65,000 bytes | 16, on layer 30 | 0.2 s | 3.4 s |
| 500 of 2,500 bytes | 256 of 9,000 bytes | 64, on layer 50 | 0.3 s | 7 s |
| 600 of 5,000 bytes | 64 of 65,000 bytes | 16, on layer 60 | 1.2 s | 40 s |
| 1,000 of 3,000 bytes | 64 of 65,000 bytes | 16, on layer 100 | 11 s | 140 s |

The times are from a built program, with up to four runs at once on four cores.

### For the owner to decide
README.md or NOTES.md names each of these gaps. I tried them, and they could hurt a user.
- **Should `encode` refuse a plan that breaks a limit?** Plan the ticket's case 1 with no limits, and encode layers whose first has `limit: 1`. There's no error, and one packet restores nothing. The ticket asks for this, but someone who keeps a plan and adds a limit later gets no warning.
- **Is `plan_leading` fast enough with no limits?** 65,535 layers of 2 bytes, worth 1, 1/2, 1/3 and so on, in 3 packets of 450,000 bytes, with even chances and 0 required, took 123 s. 100 layers of 1,956, 3,912, 5,868 bytes and so on, worth 1, 0.7, 0.49 and so on, in 128 packets of 65,000 bytes, at 30% loss with 1 required, took 31 s. `plan` takes 1.6 s for the 66 that were chosen.
- **Should a stray packet be able to claim a receiver?** After one packet of another message, a receiver refused all 8 of the message that was wanted. Callers have to sort packets by `message_id`, which README.md's examples don't show.

NOTES.md gives these as settled, and they're still as it says:
- Damage can pass the checksum. "Pay 100" was sent in 2 packets of 32 bytes. With 5d ee 0d 96 XORed into the first from byte 27, the receiver read "Pay 10m" and said `:complete`.
- 1,500 forged packets, 96 MB in all, took a receiver 4.4 GB and 24 s.
- A gain too small to see can leave out a layer that fits. With 2,000 bytes worth 100 and 20,000 worth 0, in 64 packets of 1,200 bytes, at 10% loss with 1 required, only the first was sent.

### What I tried that held
- 30,000 random requests, against a search of every plan in exact arithmetic, written apart from the package. They had up to 4 layers, 1 to 8 or 255 to 258 packets, limits, empty layers, many ties, and worths and chances from -0 to 1.7e308. The plans' ranks, `expected_worth`, `layer_chances` and the sizes in refusals all agreed.
- Each of those plans was delivered in a random order with repeats, with the layers and `progress` checked after every packet.
- Changing limits in ways that the plan keeps anyway changed no threshold or id. Nor did calling `plan` where `plan_leading` sent every layer.
- `independent_loss` against exact binomials for up to 2,000 packets, with losses of 0, 1 and next to each, and its sum and mean for 65,535.
- 45 MB with limits in 65,535 packets, 65,535 layers planned inside tasks, a packet sent as another message's layer, test/large.stet, and README.md's three examples from a separate project.
- About 500 large requests, timed with and without a limit, which found the bug.
