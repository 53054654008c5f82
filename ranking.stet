// What makes one plan better than another. The first of these that differs decides:
// 1. its expected worth;
// 2. what that would be if every count of packets were equally likely;
// 3. how low its thresholds are in all.
//
// The search compares just one score, so each of them is scaled to outweigh all that come after it.

import big { Nat }
import ./layout { LayerSize, PacketCount, max_layers }
import ./search { Item, Problem }
import ./weights

// Returns a problem whose scores put plans in that order.
pub fn problem_of(
  sizes: [LayerSize],
  worths: [F64],
  chances: [F64],
  packet_count: PacketCount,
  room: Size,
) -> Problem {
  require sizes.size == worths.size, sizes.size <= max_layers, chances.size == packet_count + 1

  whole_worths = weights.scaled(worths)
  whole_chances = weights.scaled(chances)
  items =
    List.filled_by(sizes.size, at => Item { size: sizes[at], worth: whole_worths.numbers[at] })

  even_scale = Nat.from_u64(u64(sizes.size * packet_count + 1))
  most_even_worth = total(whole_worths.numbers).mul(Nat.from_u64(u64(packet_count)))
  scale = most_even_worth.add(Nat.from_u64(1)).mul(even_scale)
  at_least = at_least_of(whole_chances.numbers, scale, even_scale)
  Problem { items, packet_count, at_least, room }
}

fn total(numbers: [Nat]) -> Nat {
  var sum = Nat.zero()
  for number in numbers { sum = sum.add(number) }
  sum
}

// For each count, returns the weight of getting at least so many packets. A count weighs its chance
// times `scale`, and `even_scale` more.
fn at_least_of(chances: [Nat], scale: Nat, even_scale: Nat) -> List<Nat> {
  var at_least = List.filled(chances.size, Nat.zero()), sum = Nat.zero()
  for count, chance in reverse chances {
    sum = sum.add(chance.mul(scale).add(even_scale))
    at_least[count] = sum
  }

  at_least
}
