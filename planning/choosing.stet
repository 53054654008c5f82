// The bridge to the search, which knows nothing of requests, floats or the rules of rank.

part proofs/choosing

import ../packets/layout { PacketCount, added_overhead, max_layers, overhead }
import ../search/problem { Problem, bytes_used, is_plan }
import ../search/search
import ./fitting { highest_thresholds, least_size, least_size_is_enough, most_that_fit }
import ./layer { Layer }
import ./ranking { is_no_worse }
import ./request { Request }
import ./rules { shares_size, worths_of }

// Returns the thresholds of the best plan, with one for each layer that it sends.
pub fn choose_thresholds(request: Request) -> List<PacketCount> {
  proved require least_size(request, request.required) <= request.packet_size

  claim request.allows(result)
  claim every rival: List<PacketCount> {
    if request.allows(rival) {
      is_no_worse(result, rival, worths_of(request.layers), request.chances)
    }
  }

  problem = ranking.problem_of(request, most_that_fit(request))
  prove every rival: List<PacketCount> { request.allows(rival) == is_plan(problem, rival) } by {
    if rival.size <= problem.items.size { fits_is_plan(problem, request, rival) }
  }

  prove is_plan(problem, highest_thresholds(request, request.required, request.packet_count)) by {
    least_size_is_enough(request, request.required)
  }

  best = search.best_thresholds(problem)
  prove best is not none  // The search never gives up.
  best else panic("the highest thresholds fit")
}
