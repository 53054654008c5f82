// Small problems, for the tests of the search and its parts.

import big { Nat }
import random
import ../../packets/layout { LayerSize }
import ../../search/knapsack { Knapsack, Level, Packing }
import ../../search/problem { Item, Problem, score_unit }

pub fn nat(number: Int) -> Nat { Nat.from_u64(u64(number)) }

// Each item is a size and a worth, and all of them are required.
pub fn problem_of(items: [(LayerSize, Int)], score_per_worth: [Int], room: Size) -> Problem {
  packet_count = score_per_worth.size - 1
  Problem {
    items: items.map(((size, worth)) => Item {
      size,
      overhead: 0,
      worth: nat(worth),
      limit: packet_count,
    }),
    required: items.size,
    packet_count,
    score_per_worth: score_per_worth.map(weight => nat(weight * score_unit)),
    sent_bonus: nat(score_unit),
    room,
  }
}

// Every item is required, and none has a limit.
pub fn random_problem(seed: u64, layer_count: Int, packet_count: Int, max_size: Int) -> Problem {
  var rng = random.new(seed), score_per_worth = List<Int>(), chance = 0
  for _ in 0..=packet_count {
    chance += rng.below(2) * rng.below(20)
    score_per_worth.push(chance)
  }

  items = List<(LayerSize, Int)>.filled_by(layer_count, _ => (rng.below(max_size), rng.below(9)))
  problem_of(items, score_per_worth.reversed(), rng.below(50))
}

// Some items have limits and take room in the header, and some may be left out.
pub fn varied_problem(seed: u64, layer_count: Int, packet_count: Int) -> Problem {
  var rng = random.new(~seed), problem = random_problem(seed, layer_count, packet_count, 40)
  problem.required = rng.below(layer_count + 1)
  problem.room = rng.below(1 + 16 * layer_count)
  for at in 0..layer_count {
    problem.items[at].overhead = u8(rng.below(3))
    if rng.below(layer_count) == 0 { problem.items[at].limit = 1 + rng.below(packet_count) }
  }

  problem
}

pub fn all_packings(knapsack: Knapsack) -> List<Packing> {
  var all: List<List<Level>> = [[]]
  for _ in 0..knapsack.size() {
    var longer = List<List<Level>>()
    for earlier in all {
      for level in (earlier.last() else 0)..=knapsack.unsent_level() {
        longer.push(earlier + [level])
      }
    }

    all = longer
  }

  all.filter_map(levels => knapsack.packing(levels))
}

// The highest score wins, then the fewest bytes, and then the lowest levels from the last back.
pub fn best_by_trying_all(knapsack: Knapsack) -> Packing? {
  all_packings(knapsack).min_by(packing => {
    (
      -(packing.score.to_int() else panic("a test's numbers are small")),
      packing.bytes,
      packing.levels.reversed(),
    )
  })
}
