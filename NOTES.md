# Notes
## Open questions about the spec
- **May a plan leave a layer out?** The spec gives every layer a threshold, so every layer is sent, and layers that can't all fit are refused. Leaving the last ones out can be worth more on a poor link, but it would lose data without being asked. The gap can be wide: with 16 bytes worth 10 and 120 worth 1, in 8 packets of 48 bytes that each arrive half the time, both layers need all 8 and the plan is worth 0.04. The first alone needs 1, and is worth 9.96. A caller who wants that can plan fewer layers and compare the expected worths.
- **Does the packet size include the header?** Here it does, so that the size can be a link's real limit. The header has the whole plan, and a receiver needs nothing but packets.
- **Is a very near tie a tie?** Here it isn't. Plans are compared by the exact values of the F64s that were given, so even a gain of 1e-200 in expected worth comes before the rule for ties, and 0.1 + 0.2 isn't 0.3. A tolerance would favor sturdier plans, but would break rule 4. Whole numbers, such as counts from a log, tie just as they do on paper.
- **Is rule 6 worth a new packet format?** It rests on a 32-bit checksum and a 64-bit id, which leave two gaps. Closing either would stop old and new code from reading each other's packets, so both are left.
  - The CRC is stored big-endian, so it misses two patterns of damage to 4 neighboring bytes that span its start, such as XOR with 5d ee 0d 96 from the byte before it. Little-endian would catch them all. Either way, about 1 in 2^32 randomly damaged packets gets through.
  - Someone who supplies data for two messages, and knows the rest of both, can give them one id in about 2^32 tries. To match a given message takes about 2^64. A 128-bit id would cost 8 more bytes in each packet.
- **Should a receiver limit its work?** Here it takes any message that the format allows, so 96 MB of forged packets can make it use 4.4 GB. README.md gives the costs, and says to authenticate packets. The alternative is a limit that the caller sets.

## Rules that must always hold
1. Any set of packets as large as a layer's threshold restores that layer exactly.
2. An earlier layer never needs more packets than a later one.
3. I get as many packets as I asked for, each of exactly the size that I asked for.
4. No other plan that fits and keeps that order has a better expected worth, and I'm only told that my layers don't fit if no plan does.
5. When the receiver says how many more packets unlock the next layer, exactly that many do.
6. A packet that's damaged, repeated or from another message never changes what I read, and never crashes my program.

## Other rules
- A worth or a chance may be 0, but not negative, infinite or NaN. Chances that are all 0 are refused.
- Where plans tie, the one that would do best if every count of packets were equally likely wins. If they still tie, the one with the lowest sum of thresholds wins. So spare room lowers thresholds, even those of layers that are worth nothing.
- `expected_worth` is the F64 nearest to the exact mean, and is infinite only if that mean is too large for an F64.
- A threshold is at least 1. A layer may be empty, and a message may have no layers.
- Room that no stripe uses is filled with zeros.
- The same layers and plan always give the same packets, so a message that's sent again helps to complete the first copy.
