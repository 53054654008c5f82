# Notes
## Rules that must always hold
Rules 1, 2, 5 and 8 are about the layers that are sent. `plan` requires every layer.

1. Any set of packets as large as a layer's threshold restores that layer exactly.
2. An earlier layer never needs more packets than a later one.
3. I get as many packets as I asked for, each of exactly the size that I asked for.
4. The layers that I require are always sent, and no plan that sends them, fits, and keeps that order and my limits has a better expected worth, however many layers it sends, and however large the request. I'm only told that my layers don't fit if there's no such plan.
5. When the receiver says how many more packets unlock the next layer, exactly that many do.
6. A packet that's damaged, repeated or from another message never changes what I read, and never crashes my program. This rests on a 32-bit checksum and a 64-bit id, and the owner accepts their limits, which README.md gives.
7. A receiver says "complete" only when it has every layer that I offered.
8. No layer needs more packets than its limit. If encoding succeeds, as many packets as the limit on a layer that I passed it restore that layer.
9. A program that imports the package can be released, whichever of its calls it uses.

## Other rules
These are the ones that neither SPEC.md nor README.md gives.

- A worth or a chance may be 0, but not negative, infinite or NaN. Chances that are all 0 are refused.
- A threshold is at least 1. A layer may be empty, and a message may have no layers, or leave them all out.
- A request with several faults is refused for the first in this order: the packet count, the chances, the number of layers, their worths, their sizes, their limits, the number required, and the packet size. Of several bad chances or layers, I'm told of the first.
- A layer that's left out earns nothing and takes no room. Planning still checks its worth, size and limit, but `encode` checks only its size.
- Where plans tie by each of README.md's rules, I get the one that uses the fewest bytes, and then to the one with the lower threshold at the last layer where they differ.
- `expected_worth` is the F64 nearest to the exact mean, and is infinite only if that mean is too large for an F64. A layer's chance is the F64 nearest to the exact chance.
- A message's packets and id depend on just the packet count and size, the sent layers' bytes and thresholds, and the number of layers left out. So messages that differ only in the sizes or bytes of the layers left out are the same message, and one that's sent again helps to complete the first copy.
