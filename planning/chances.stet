// The chances of receiving each number of packets.

import ../packets/layout { PacketCount }

pub type Probability = F64 where 0.0 <= it <= 1.0

// Returns the chances of receiving each number of packets, from 0 to `packet_count`, if each is
// lost with probability `loss`, whatever happens to the others.
pub fn independent_loss(packet_count: PacketCount, loss: Probability) -> List<F64> {
  // This works outward from the likeliest count, since the chances at the ends may underflow.
  arrival = 1.0 - loss
  likeliest = (F64(packet_count + 1) * arrival).to_int_clamped(0, packet_count)
  var chances = List.filled(packet_count + 1, 0.0)
  chances[likeliest] = 1.0
  for n in likeliest..packet_count {
    chances[n + 1] = chances[n] * F64(packet_count - n) / F64(n + 1) * arrival / loss
  }

  for n in reverse 0..likeliest {
    chances[n] = chances[n + 1] * F64(n + 1) / F64(packet_count - n) * loss / arrival
  }

  shares(chances)
}

// Scales weights so that they add up to 1. They must be finite, none negative and not all 0.
fn shares(weights: [F64]) -> List<F64> {
  // Their plain sum could overflow.
  largest = weights.max() else return []
  var total = 0.0
  for weight in weights { total += weight / largest }
  weights.map(weight => weight / largest / total)
}
