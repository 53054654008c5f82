// What makes one plan better than another. The first of these that differs decides:
// 1. its expected worth;
// 2. how many layers it sends;
// 3. what its worth would be if every count of packets were equally likely;
// 4. how low its thresholds are in all.
//
// The search compares just one score, so each of those is scaled to outweigh all that come after
// it, like the digits of a number.

part proofs/ranking

import big { Nat }
import ../packets/layout { LayerSize, PacketCount, added_overhead, max_layers }
import ../search/problem { Item, Problem, is_ordered, is_plan, score_unit, score_of }
import ./request { Request }
import ./rules { worths_of }
import ./weights { exact }

// Whether the thresholds in `found` are at least as good as the rival's, with no rounding at all.
pub spec fn is_no_worse(found: [Int], rival: [Int], worths: [F64], chances: [F64]) -> Bool {
  opaque

  is_at_least(
    rank(found, worths.map(exact), chances.map(exact)),
    rank(rival, worths.map(exact), chances.map(exact)),
  )
}

spec data Rank { worth: Int, sent: Int, even_worth: Int, needed: Int }

spec fn is_at_least(a: Rank, b: Rank) -> Bool {
  if a.worth != b.worth { return a.worth > b.worth }
  if a.sent != b.sent { return a.sent > b.sent }
  if a.even_worth != b.even_worth { return a.even_worth > b.even_worth }
  a.needed <= b.needed
}

spec fn rank(thresholds: [Int], worths: [Int], chances: [Int]) -> Rank {
  Rank {
    worth: expected_worth(thresholds, worths, chances),
    sent: thresholds.size,
    even_worth: expected_worth(thresholds, worths, even(chances)),
    needed: thresholds.sum(),
  }
}

spec fn even(chances: [Int]) -> [Int] { chances.map(_ => 1) }

// Each layer's worth, times the chance of as many packets as its threshold, or more.
spec fn expected_worth(thresholds: [Int], worths: [Int], chances: [Int]) -> Int {
  last = thresholds.size - 1
  if not (0 <= last < worths.size and 0 <= thresholds[last] <= chances.size) { return 0 }
  expected_worth(thresholds[..last], worths, chances)
    + worths[last] * chances[thresholds[last]..].sum()
}

// What one step up by each of the first three rules adds to a score. By rule 4, lowering a
// threshold by 1 adds a `score_unit`.
type Scales {
  worth: Nat,       // Rule 1.
  sent: Nat,        // Rule 2.
  even_worth: Nat,  // Rule 3.
}

// Each scale is the next rule's, times one more than the most steps that a plan can take by that
// rule. `worths` has one for each layer that may be sent.
fn Scales.new(worths: [Nat], packet_count: PacketCount) -> Scales {
  require worths.size <= max_layers

  claim result.even_worth.value() == (worths.size * packet_count + 1) * score_unit
  claim result.sent.value() == (values(worths).sum() * packet_count + 1) * result.even_worth.value()
  claim result.worth.value() == result.sent.value() * (worths.size + 1)

  most_spare_packets = worths.size * packet_count
  even_worth = Nat.from_u64(u64(most_spare_packets + 1) * score_unit)

  most_even_worth = total(worths).mul(Nat.from_u64(u64(packet_count)))
  sent = most_even_worth.add(Nat.from_u64(1)).mul(even_worth)

  most_sent = worths.size
  worth = sent.mul(Nat.from_u64(u64(most_sent + 1)))
  Scales { worth, sent, even_worth }
}

// Returns a problem whose scores put plans in that order. Its items are the first `most` layers.
pub fn problem_of(request: Request, most: Size) -> Problem {
  require request.required <= most <= request.layers.size
  require request.overhead(0) <= request.packet_size

  claim result.packet_count == request.packet_count and result.required == request.required
  claim result.room == request.packet_size - request.overhead(0)
  claim result.items.size == most and every at, item in result.items {
    item.size == request.layers[at].bytes.size
      and item.limit == request.limit(at)
      and item.overhead == added_overhead(at, request.layers.size)
  }

  claim every found: List<PacketCount> {
    every rival: List<PacketCount> {
      if is_plan(result, found)
          and is_plan(result, rival)
          and score_of(result, found) >= score_of(result, rival) {
        is_no_worse(found, rival, worths_of(request.layers), request.chances)
      }
    }
  }

  worths = request.worths()
  whole_worths = weights.scaled(worths[..most])
  whole_chances = weights.scaled(request.chances)
  scales = Scales(whole_worths.numbers, request.packet_count)
  spec scoring = Scoring {
    worths: values(whole_worths.numbers),
    chances: values(whole_chances.numbers),
    worth_scale: scales.worth.value(),
    even_scale: scales.even_worth.value(),
  }

  problem = Problem {
    items: List.filled_by(most, at => Item {
      size: request.layer_size(at),
      overhead: added_overhead(at, request.layers.size),
      worth: whole_worths.numbers[at],
      limit: request.limit(at),
    }),
    required: request.required,
    packet_count: request.packet_count,
    score_per_worth: scores_per_worth(whole_chances.numbers, scales),
    sent_bonus: scales.sent,
    room: request.packet_size - request.overhead(0),
  }

  prove every found: List<PacketCount> {
    every rival: List<PacketCount> {
      if is_plan(problem, found)
          and is_plan(problem, rival)
          and score_of(problem, found) >= score_of(problem, rival) {
        is_no_worse(found, rival, worths, request.chances)
      }
    }
  } by {
    scores_rank(problem, scoring, found, rival)
    units_keep_ranks(
      found,
      rival,
      worths[..most],
      request.chances,
      scoring,
      2.power(whole_worths.exponent),
      2.power(whole_chances.exponent),
    )
    later_layers_keep_ranks(found, rival, worths, request.chances, most)
  }

  problem
}

fn total(numbers: [Nat]) -> Nat {
  claim result.value() == values(numbers).sum()

  var sum = Nat.zero()
  for number in numbers { sum = sum.add(number) }

  sum
}

// For each threshold, returns what a unit of worth scores there. Each count of packets that reaches
// the threshold adds its chance by rule 1, and an even chance of 1 by rule 3.
fn scores_per_worth(chances: [Nat], scales: Scales) -> List<Nat> {
  spec worth_scale = scales.worth.value()
  spec even_scale = scales.even_worth.value()

  claim result.size == chances.size
  claim every count, score in result {
    score.value() == score_from(count, values(chances), worth_scale, even_scale)
  }

  var scores = List.filled(chances.size, Nat.zero()), sum = Nat.zero()
  for count, chance in reverse chances {
    invariant sum.value() == score_from(count, values(chances), worth_scale, even_scale)

    sum = sum.add(chance.mul(scales.worth).add(scales.even_worth))
    scores[count] = sum
  }

  scores
}
