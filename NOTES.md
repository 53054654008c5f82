# Notes
## Open questions about the spec
None.

## Rules that must always hold
Rules 1, 2, 5 and 8 are about the layers that are sent. `plan` requires every layer.

1. Any set of packets as large as a layer's threshold restores that layer exactly.
2. An earlier layer never needs more packets than a later one.
3. I get as many packets as I asked for, each of exactly the size that I asked for.
4. The layers that I require are always sent, and no plan that sends them, fits, and keeps that order and my limits has a better expected worth, however many layers it sends, and however large the request. I'm only told that my layers don't fit if there's no such plan.
5. When the receiver says how many more packets unlock the next layer, exactly that many do.
6. A packet that's damaged, repeated or from another message never changes what I read, and never crashes my program.
7. A receiver says "complete" only when it has every layer that I offered.
8. No layer needs more packets than its limit. If encoding succeeds, as many packets as the limit on a layer that I passed it restore that layer.
9. A program that imports the package can be released, whichever of its calls it uses.

## Other rules
- A worth or a chance may be 0, but not negative, infinite or NaN. Chances that are all 0 are refused.
- I may require from 0 to all of my layers. Any other number is a bad request, even if the packets are also too small.
- Any layer may have a limit, which is the most packets that it may need. One at or above the packet count changes nothing. In planning, one below 1 is a bad request that tells of the first such layer, even if it wouldn't be sent or the packets are also too small.
- A limit holds the earlier layers down too, by rule 2. It doesn't make its layer required, and counts for nothing if that layer is left out.
- If the required layers can't fit within their limits, I'm told the smallest packet size at which they would.
- `encode` refuses a limit below its layer's threshold, as any below 1 is, and tells of the first such layer. It reports wrong sizes first, and ignores the limits of layers that are left out, even those below 1.
- Limits aren't sent. The same layers with the same thresholds give the same packets.
- A plan sends whole leading layers. One that's left out earns nothing and takes no room, and its bytes have no effect on the packets. It still has to have a good worth and be within the format's limits, and `encode` still checks its size.
- The packet size includes the header and checksum. They take 19 bytes, or 21 if the message is cut short, and 6 for each layer that's sent.
- Where expected worths tie, the plan that sends more layers wins. After that, the one that would do best if every count of packets were equally likely wins, and then the one with the lowest sum of thresholds. So spare room lowers thresholds, even those of layers that are worth nothing. A tie on all of those goes to the plan that uses the fewest bytes, and then to the one with the lower threshold at the last layer where they differ.
- A very near tie isn't a tie. Plans are compared by the exact values of the F64s that were given, so any gain comes before the rule for ties, and may leave out a layer that I didn't require.
- A plan that sends every layer has the same thresholds and packets, whichever way it was made.
- `expected_worth` is the F64 nearest to the exact mean, and is infinite only if that mean is too large for an F64. A layer's chance is the F64 nearest to the exact chance, and 0 if the layer is left out.
- A threshold is at least 1. A layer may be empty, and a message may have no layers, or leave them all out.
- Messages that leave out different numbers of layers are different messages, with different ids. Those that differ only in the sizes or bytes of the layers left out are the same message.
- Versions from before layers could be left out refuse a cut-short message's packets, as an unknown format.
- Room that no stripe uses is filled with zeros.
- The same layers and plan always give the same packets, so a message that's sent again helps to complete the first copy.
- Rule 6 rests on a 32-bit checksum and a 64-bit id. The owner accepts their limits:
  - The CRC is stored big-endian, so it misses two patterns of damage to 4 neighboring bytes that span its start, such as XOR with 5d ee 0d 96 from the byte before it. About 1 in 2^32 randomly damaged packets gets through too.
  - Someone who supplies data for two messages, and knows the rest of both, can give them one id in about 2^32 tries. To match a given message takes about 2^64.
- A receiver doesn't limit its work. It takes any message that the format allows, so 96 MB of forged packets can make it use 4.4 GB.
