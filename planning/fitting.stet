// How small a packet can be, and how many layers can go in one, whatever they're worth.

part proofs/fitting

import ../packets/layout { PacketCount, narrower_at_higher }
import ../search/problem { is_ordered }
import ./request { Request }
import ./rules { fits, is_smallest_size, shares_size }

// The smallest packet that holds so many of the layers, within their limits.
pub spec fn least_size(request: Request, sent: Int) -> Int {
  if not (0 <= sent <= request.layers.size) { return 0 }
  fixed_size = if sent == request.layers.size { 19 } else { 21 }
  fixed_size + 6 * sent + least_width(request, sent, request.packet_count)
}

// The fewest bytes that so many layers can take, with no threshold above `cap`.
spec fn least_width(request: Request, sent: Int, cap: PacketCount) -> Int {
  claim 0 <= result <= max(sent, 0) * (1 << 32)

  if not (0 < sent <= request.layers.size) { return 0 }
  highest = min(cap, request.limit(sent - 1))
  least_width(request, sent - 1, highest) + request.width(sent - 1, highest)
}

// The smallest packet that holds the required layers.
pub fn smallest_packet_size(request: Request) -> Int {
  claim result == least_size(request, request.required)
  claim is_smallest_size(result, request.layers, request.packet_count, request.required)

  proof least_size_is_smallest(request)
  request.overhead(request.required) + narrowest(request, request.required)
}

// The fewest bytes of each packet that the stripes can take, if so many layers are sent. Each then
// has the highest threshold that its own limit and those of the later ones allow.
fn narrowest(request: Request, sent: Size) -> Int {
  proved require sent <= request.layers.size

  claim result == least_width(request, sent, request.packet_count)

  var width = 0, highest = request.packet_count
  for at in reverse 0..sent {
    // The earlier layers still have to be added, with no threshold above `highest`.
    invariant width + least_width(request, at, highest)
      == least_width(request, sent, request.packet_count)

    highest = min(highest, request.limit(at))
    width += request.width(at, highest)
  }

  width
}

// What sending one more layer adds to `narrowest`: its own stripe, and the widening of the earlier
// ones that its limit holds down. Asking `narrowest` again for each layer would be quadratic.
fn added_width(request: Request, sent: Size) -> Int {
  spec growth = least_width(request, sent + 1, request.packet_count)
    - least_width(request, sent, request.packet_count)

  proved require sent < request.layers.size

  claim result == growth

  limit = request.limit(sent)
  var added = request.width(sent, limit), highest = request.packet_count
  for at in reverse 0..sent {
    invariant highest >= limit
    invariant growth - added == least_width(request, at, limit) - least_width(request, at, highest)

    highest = min(highest, request.limit(at))
    if highest <= limit { break }
    added += request.width(at, limit) - request.width(at, highest)
  }

  added
}

// How many of the leading layers fit, at their highest thresholds. No plan can send more.
pub fn most_that_fit(request: Request) -> Size {
  proved require least_size(request, request.required) <= request.packet_size

  claim request.required <= result <= request.layers.size
  claim every sent in request.required..result + 1 {
    least_size(request, sent) <= request.packet_size
  }

  claim every rival: List<PacketCount> {
    if request.allows(rival) and rival.size > result { false }
  } by {
    least_size_is_needed(request, result + 1, rival, request.packet_size)
  }

  var used = narrowest(request, request.required)
  for at in request.required..request.layers.size {
    invariant used == least_width(request, at, request.packet_count)

    // Each number of layers that has been passed over fits.
    invariant every sent in request.required..at + 1 {
      least_size(request, sent) <= request.packet_size
    }

    used += added_width(request, at)
    if request.overhead(at + 1) + used > request.packet_size { return at }
  }

  request.layers.size
}
