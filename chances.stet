// The chances of receiving each number of packets.

import ./layout { PacketCount }
import ./search { Chance }

pub type Probability = F64 where 0.0 <= it <= 1.0

// Returns the chances of receiving each number of packets, from 0 to `packet_count`, if each is
// lost with probability `loss`, whatever happens to the others.
pub fn independent_loss(packet_count: PacketCount, loss: Probability) -> List<F64> {
  // This works outward from the likeliest count, since the chances at the ends may underflow.
  arrival = 1.0 - loss
  likeliest = (F64(packet_count + 1) * arrival).to_int_clamped(0, packet_count)
  var chances = List.filled(packet_count + 1, 0.0)
  chances[likeliest] = 1.0
  for n in likeliest..packet_count {
    chances[n + 1] = chances[n] * F64(packet_count - n) / F64(n + 1) * arrival / loss
  }

  for n in reverse 0..likeliest {
    chances[n] = chances[n + 1] * F64(n + 1) / F64(packet_count - n) * loss / arrival
  }

  shares(chances)
}

// Scales weights so that they add up to 1. They must be finite, none negative and not all 0.
pub fn shares(weights: [F64]) -> List<F64> {
  // Their plain sum could overflow.
  largest = weights.max() else return []
  var total = 0.0
  for weight in weights { total += weight / largest }
  weights.map(weight => weight / largest / total)
}

// For each count, returns the chance that at least so many packets arrive, in parts of 2^56.
//
// Each count gets one extra part, so that none is impossible. Among plans that would otherwise tie,
// the search then picks the one that does best if the forecast turns out wrong.
pub fn at_least_in_parts(chances: [F64]) -> List<Chance> {
  var at_least = List<Chance>(), total = 0
  for chance in reverse chances {
    total += 1 + ((chance * F64(1 << 56)).to_int() else panic("a chance is at most 1"))
    at_least.push(total)
  }

  at_least.reversed()
}
