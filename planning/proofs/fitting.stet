// Why `least_size` is just what so many layers need: some plan fits in it, and none in less.

part of fitting

// The thresholds at which so many layers take their `least_width`.
pub spec fn highest_thresholds(request: Request, sent: Int, cap: PacketCount) -> [PacketCount] {
  claim if 0 <= sent <= request.layers.size { result.size == sent }
  claim is_ordered(result, cap)
  claim result.size <= request.layers.size
    and every at, threshold in result { threshold <= request.limit(at) }

  if not (0 < sent <= request.layers.size) { return [] }
  highest = min(cap, request.limit(sent - 1))
  highest_thresholds(request, sent - 1, highest) + [highest]
}

proof fn least_width_is_enough(request: Request, sent: Int, cap: PacketCount) {
  require 0 <= sent <= request.layers.size
  decreases sent

  claim shares_size(highest_thresholds(request, sent, cap), request.layers, request.packet_count)
    == least_width(request, sent, cap)

  if sent > 0 {
    least_width_is_enough(request, sent - 1, min(cap, request.limit(sent - 1)))
  }
}

proof fn least_width_is_needed(request: Request, thresholds: [PacketCount], cap: PacketCount) {
  require thresholds.size <= request.layers.size, is_ordered(thresholds, cap)
  require every at, threshold in thresholds { threshold <= request.limit(at) }

  claim shares_size(thresholds, request.layers, request.packet_count)
    >= least_width(request, thresholds.size, cap)

  last = thresholds.size - 1
  if last >= 0 {
    highest = min(cap, request.limit(last))
    least_width_is_needed(request, thresholds[..last], highest)

    // The last threshold is at most `highest`, so its stripe is at least as wide.
    narrower_at_higher(request.layer_size(last), thresholds[last], highest, request.packet_count)
  }
}

proof fn lower_cap_is_wider(request: Request, sent: Int, low: PacketCount, high: PacketCount) {
  require low <= high, 0 <= sent <= request.layers.size
  decreases sent

  claim least_width(request, sent, low) >= least_width(request, sent, high)

  if sent > 0 {
    limit = request.limit(sent - 1)
    size = request.layer_size(sent - 1)
    lower_cap_is_wider(request, sent - 1, min(low, limit), min(high, limit))
    narrower_at_higher(size, min(low, limit), min(high, limit), request.packet_count)
  }
}

// The last layer saves 2 bytes of header, but costs at least 6.
proof fn least_size_grows(request: Request, low: Int, high: Int) {
  require 0 <= low <= high <= request.layers.size
  decreases high

  claim least_size(request, low) <= least_size(request, high)

  if low < high {
    least_size_grows(request, low, high - 1)
    lower_cap_is_wider(request, high - 1, request.limit(high - 1), request.packet_count)
  }
}

pub proof fn least_size_is_enough(request: Request, sent: Int) {
  spec highest = highest_thresholds(request, sent, request.packet_count)

  require 0 <= sent <= request.layers.size

  claim fits(highest, request.layers, request.packet_count, least_size(request, sent), sent)

  least_width_is_enough(request, sent, request.packet_count)
}

proof fn least_size_is_needed(request: Request, sent: Int, rival: [PacketCount], packet_size: Int) {
  require sent >= 0, fits(rival, request.layers, request.packet_count, packet_size, sent)

  claim packet_size >= least_size(request, sent)

  least_width_is_needed(request, rival, request.packet_count)

  // Sending more layers never helps to fit.
  least_size_grows(request, sent, rival.size)
}

proof fn least_size_is_smallest(request: Request) {
  spec smallest = least_size(request, request.required)

  claim is_smallest_size(smallest, request.layers, request.packet_count, request.required)

  least_size_is_enough(request, request.required)
  prove every rival: List<PacketCount> {
    if fits(rival, request.layers, request.packet_count, smallest - 1, request.required) { false }
  } by {
    least_size_is_needed(request, request.required, rival, smallest - 1)
  }
}
