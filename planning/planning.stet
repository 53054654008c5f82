// Checks what the sender asks for, and makes a plan of it.

part proofs/planning

import ../packets/layout {
  LayerSize, Layout, PacketCount, Stripe, added_overhead, max_layer_size, max_layers, max_packets,
  narrower_at_higher, overhead, stripe_width, total_width,
}
import ../packets/striping
import ../search/problem { Problem, bytes_used, is_ordered, is_plan }
import ../search/search
import ./layer { Layer }
import ./plan { Plan }
import ./ranking { is_no_worse }
import ./request { PlanError, Request }
import ./rules { fits, is_request, is_smallest_size, is_within_limit, shares_size, worths_of }

pub fn plan(
  layers: [Layer],
  packet_count: Int,
  packet_size: Int,
  chances: [F64],
  required: Int,
) -> Plan fails PlanError {
  claim if succeeds {
    result.layout.packet_count == packet_count
      and result.layout.packet_size == packet_size
      and result.sizes.size == layers.size
      and every at, layer in layers { result.sizes[at] == layer.bytes.size }
  }

  // The plan sends the required layers, and fits the caller's packets.
  claim if succeeds {
    is_request(layers, packet_count, chances, required)
      and fits(result.thresholds(), layers, packet_count, packet_size, required)
  }

  // No such plan is better, by the caller's own worths and chances, however many layers it sends.
  claim every rival: List<PacketCount> {
    if succeeds and fits(rival, layers, packet_count, packet_size, required) {
      is_no_worse(result.thresholds(), rival, worths_of(layers), chances)
    }
  }

  // A good request is only refused if no plan fits, and with the smallest size at which one would.
  claim if is_request(layers, packet_count, chances, required) and packet_size <= 1 << 56 {
    succeeds or fails :needs_packet_size(_)
  }

  claim if fails :needs_packet_size(needed) {
    needed > packet_size and is_smallest_size(needed, layers, packet_count, required)
  }

  // A bad request is never blamed on the packet size, and a good limit is never called bad.
  claim if fails :needs_packet_size(_) { is_request(layers, packet_count, chances, required) }
  claim if fails :bad_limit(at) { 0 <= at < layers.size and not is_within_limit(1, layers[at]) }

  request = Request(layers, packet_count, packet_size, chances, required)
  smallest = smallest_packet_size(request)
  if packet_size < smallest { fail :needs_packet_size(smallest) }

  Plan(request, choose_thresholds(request))
}

// The smallest packet that holds the required layers.
fn smallest_packet_size(request: Request) -> Int {
  claim result == least_size(request, request.required)
  claim is_smallest_size(result, request.layers, request.packet_count, request.required)

  proof least_size_is_smallest(request)
  request.overhead(request.required) + narrowest(request, request.required)
}

// The fewest bytes of each packet that the stripes can take, if so many layers are sent. Each then
// has the highest threshold that its own limit and those of the later ones allow.
fn narrowest(request: Request, sent: Size) -> Int {
  proved require sent <= request.layers.size

  claim result == least_width(request, sent, request.packet_count)

  var width = 0, highest = request.packet_count
  for at in reverse 0..sent {
    invariant width + least_width(request, at, highest)
      == least_width(request, sent, request.packet_count)

    highest = min(highest, request.limit(at))
    width += request.width(at, highest)
  }

  width
}

// What sending one more layer adds to `narrowest`: its own stripe, and the widening of the earlier
// ones that its limit holds down. Asking `narrowest` again for each layer would be quadratic.
fn added_width(request: Request, sent: Size) -> Int {
  spec growth = least_width(request, sent + 1, request.packet_count)
    - least_width(request, sent, request.packet_count)

  proved require sent < request.layers.size

  claim result == growth

  limit = request.limit(sent)
  var added = request.width(sent, limit), highest = request.packet_count
  for at in reverse 0..sent {
    invariant highest >= limit
    invariant growth - added == least_width(request, at, limit) - least_width(request, at, highest)

    highest = min(highest, request.limit(at))
    if highest <= limit { break }
    added += request.width(at, limit) - request.width(at, highest)
  }

  added
}

// How many of the leading layers fit, at their highest thresholds. No plan can send more.
fn most_that_fit(request: Request) -> Size {
  proved require least_size(request, request.required) <= request.packet_size

  claim request.required <= result <= request.layers.size
  claim every sent in request.required..result + 1 {
    least_size(request, sent) <= request.packet_size
  }

  claim every rival: List<PacketCount> {
    if request.allows(rival) and rival.size > result { false }
  } by {
    least_size_is_needed(request, result + 1, rival, request.packet_size)
  }

  var used = narrowest(request, request.required)
  for at in request.required..request.layers.size {
    invariant used == least_width(request, at, request.packet_count)
    invariant every sent in request.required..at + 1 {
      least_size(request, sent) <= request.packet_size
    }

    used += added_width(request, at)
    if request.overhead(at + 1) + used > request.packet_size { return at }
  }

  request.layers.size
}

fn choose_thresholds(request: Request) -> List<PacketCount> {
  proved require least_size(request, request.required) <= request.packet_size

  claim request.allows(result)
  claim every rival: List<PacketCount> {
    if request.allows(rival) {
      is_no_worse(result, rival, worths_of(request.layers), request.chances)
    }
  }

  problem = ranking.problem_of(request, most_that_fit(request))
  prove every rival: List<PacketCount> { request.allows(rival) == is_plan(problem, rival) } by {
    if rival.size <= problem.items.size { fits_is_plan(problem, request, rival) }
  }

  prove is_plan(problem, highest_thresholds(request, request.required, request.packet_count)) by {
    least_size_is_enough(request, request.required)
  }

  best = search.best_thresholds(problem)
  prove best is not none  // The search never gives up.
  best else panic("the highest thresholds fit")
}
