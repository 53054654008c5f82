# Reviews
## 2027-01-08, after limits were added
I found one bug, which is about time. I found no wrong plan, wrong byte or panic.

### Bug: one limit makes `plan_leading` take over a minute instead of 2 seconds
The input is 3 MB in 1,000 equal layers, of which the first 101 have to be readable from a quarter of the packets:

```stet
import local/layercast { Layer }

fn main() {
  bytes = List.filled(3_000, u8(0))
  layers = List.filled_by(1_000, at => Layer {
    bytes,
    worth: 1.0,
    limit: if at == 100 { 64 } else { none },
  })

  plan = layercast.plan_leading(layers, 256, 20_000, layercast.independent_loss(256, 0.1), 1)
  Console.print("{plan.thresholds().size} layers, worth {plan.expected_worth.to_fixed(3)}")
}
```

**The right answer** is 832 layers, worth 831.285, in a few seconds. README.md says "Planning with limits takes about as long as without, or less", and without the limit this takes under 2 s. `plan` finds the same thresholds in 1 s, given just those 832 layers and the same room, which is packets of 19,998 bytes.

**The program** gave that plan after 65 to 88 s. Requiring 832 layers didn't help. These are also at 10% loss, with every worth 1, and 1 layer required:

| Layers | Packets | Limit | Time without it | Time with it |
|-|-|-|-|-|
| 300 of 10,000 bytes | 64 of 65,000 bytes | 16, on layer 30 | 0.2 s | 3.4 s |
| 500 of 2,500 bytes | 256 of 9,000 bytes | 64, on layer 50 | 0.3 s | 7 s |
| 600 of 5,000 bytes | 64 of 65,000 bytes | 16, on layer 60 | 1.2 s | 40 s |
| 1,000 of 3,000 bytes | 64 of 65,000 bytes | 16, on layer 100 | 11 s | 140 s |

The times are from a built program, with up to four runs at once on four cores.

### For the owner to decide
README.md or NOTES.md names each of these gaps. I tried them, and they could hurt a user.
- **Should `encode` refuse a plan that breaks a limit?** Plan the ticket's case 1 with no limits, and encode layers whose first has `limit: 1`. There's no error, and one packet restores nothing. The ticket asks for this, but someone who keeps a plan and adds a limit later gets no warning.
- **Is `plan_leading` fast enough with no limits?** 65,535 layers of 2 bytes, worth 1, 1/2, 1/3 and so on, in 3 packets of 450,000 bytes, with even chances and 0 required, took 123 s. 100 layers of 1,956, 3,912, 5,868 bytes and so on, worth 1, 0.7, 0.49 and so on, in 128 packets of 65,000 bytes, at 30% loss with 1 required, took 31 s. `plan` takes 1.6 s for the 66 that were chosen.
- **Should a stray packet be able to claim a receiver?** After one packet of another message, a receiver refused all 8 of the message that was wanted. Callers have to sort packets by `message_id`, which README.md's examples don't show.

NOTES.md gives these as settled, and they're still as it says:
- Damage can pass the checksum. "Pay 100" was sent in 2 packets of 32 bytes. With 5d ee 0d 96 XORed into the first from byte 27, the receiver read "Pay 10m" and said `:complete`.
- 1,500 forged packets, 96 MB in all, took a receiver 4.4 GB and 24 s.
- A gain too small to see can leave out a layer that fits. With 2,000 bytes worth 100 and 20,000 worth 0, in 64 packets of 1,200 bytes, at 10% loss with 1 required, only the first was sent.

### What I tried that held
- 30,000 random requests, against a search of every plan in exact arithmetic, written apart from the package. They had up to 4 layers, 1 to 8 or 255 to 258 packets, limits, empty layers, many ties, and worths and chances from -0 to 1.7e308. The plans' ranks, `expected_worth`, `layer_chances` and the sizes in refusals all agreed.
- Each of those plans was delivered in a random order with repeats, with the layers and `progress` checked after every packet.
- Changing limits in ways that the plan keeps anyway changed no threshold or id. Nor did calling `plan` where `plan_leading` sent every layer.
- `independent_loss` against exact binomials for up to 2,000 packets, with losses of 0, 1 and next to each, and its sum and mean for 65,535.
- 45 MB with limits in 65,535 packets, 65,535 layers planned inside tasks, a packet sent as another message's layer, test/large.stet, and README.md's three examples from a separate project.
- About 500 large requests, timed with and without a limit, which found the bug.

## 2027-01-08, a second review of the same code
I looked where the review above didn't, and found one more bug. It's worse than that one, which is still open. I found no wrong plan or wrong byte.

### Bug: README.md's first example can't be released
1. Make a project with `stet new app tool`, and remove its sample code and tests. A folder with just package.stet and src/ does the same.
2. Run `stet add PATH/TO/layercast local/layercast`, as README.md says.
3. Save README.md's first example, unchanged, as src/main.stet.
4. Run `stet release`.

**The right answer** is a program at out/main. SPEC.md asks for "a package that other programs import", and `stet release` is how they ship. The example has no claim or `must` line of its own.

**What happened** is that `stet run` printed the right three lines, but nothing was released. `stet prove` fails on the same claim.

```text
deps/local.layercast/proofs/fourier.stet:149: not proved: no proof was found. ...
  21 more claims are held up by this one, ...
The release wasn't built.
release: FAILED: the claim at deps/local.layercast/proofs/fourier.stet:149 isn't proved.
```

- A program that just plans and calls `encode` fails too. One that only plans, and one that only receives, were both released.
- It fails with an empty cache, with `--fresh --thorough`, and with this package's proofs/found/ copied into the program's.
- The claim isn't false, and the package's own checks don't show the failure. `stet release` and `stet release demo/preview.stet` pass here. `stet prove deps` passes in the importing project, whose release then still fails.
- The package at da0472c and at 9aa3fa5 fails in the same way. With 5c12b80, from before the erasure code was proved, the example is released.

### For the owner to decide
README.md or NOTES.md names each of these gaps. I tried them, and they could hurt a user.
- **Should `plan` be able to use all of a machine's memory?** The most that README.md shows for it is 2 GB. I gave it 3,000 layers of 12,000 bytes, worth 1, 1/2, 1/3 and so on, in 64 packets of 1,000,000 bytes, at 10% loss. That's 36 MB, and I stopped it at 18 GB, after 38 s. With such worths and loss, 2,000 layers of 3,000 bytes in 256 packets of 65,000 took 5.8 GB and 55 s. Few layers can be slow too: 20 of 8 MB, in 10,000 packets of 65,000 bytes, took 38 s.
- **Should a sender be able to say that the same content is a new message?** I sent "Gate open", "Gate shut" and "Gate open" to a caller that keeps a receiver for each `message_id`. It took the third for a repeat, so the last that it reported was "Gate shut". A sequence number in the first layer would prevent that, but README.md doesn't suggest one.
- **Should `independent_loss` fail instead of panicking?** With 70,000 packets, `plan` gives `:bad_packet_count`. But a call written like README.md's examples panics in `independent_loss` first.

### What I tried that held
- 4,000 random requests with no limits, of up to 25 layers and 3,000 packets. The thresholds, worths, ids and refusals matched the version before limits, and for `plan`, the one before `plan_leading`. Every plan was delivered, in one of five orders. Four large requests took no longer to plan than before limits.
- A JavaScript build gave the native answers for 400 of those requests. JavaScript and Wasm builds each planned and delivered 65,535 layers.
- A layer of 4 GiB less one byte was restored exactly, in 16 packets and in 300, with the last packets arriving first. One of that size can be left out, and one byte more is refused.
- 1.4 million packets that were spliced, joined, misframed, or overwritten to their end with 00 or ff, between the good ones. All were refused, and the layers were right. Solving the CRC apart from the package gave just the two missed patterns that README.md counts.
- About 1,200 timed calls of `plan`, with 4 to 20 layers. None with packets of up to 1,400 bytes took over 0.2 s.
