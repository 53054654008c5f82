// Why the plans that the search compares are just those that fit the caller's packets.

part of planning

spec fn are_sizes(sizes: [LayerSize], layers: [Layer]) -> Bool {
  sizes.size == layers.size and every at, layer in layers { sizes[at] == layer.bytes.size }
}

spec fn are_limits(limits: [PacketCount], layers: [Layer], count: PacketCount) -> Bool {
  limits.size == layers.size
    and every at, layer in layers { limits[at] == min(layer.limit else count, count) }
}

// The fewest bytes that so many layers can take, with no threshold above `cap`.
spec fn least_width(
  sizes: [LayerSize],
  limits: [PacketCount],
  count: PacketCount,
  sent: Int,
  cap: PacketCount,
) -> Int {
  claim result >= 0

  if not (0 < sent <= min(sizes.size, limits.size)) { return 0 }
  highest = min(cap, limits[sent - 1])
  least_width(sizes, limits, count, sent - 1, highest)
    + stripe_width(sizes[sent - 1], highest, count)
}

// The thresholds at which they do.
spec fn highest_thresholds(limits: [PacketCount], sent: Int, cap: PacketCount) -> [PacketCount] {
  claim if 0 <= sent <= limits.size { result.size == sent }
  claim is_ordered(result, cap)
  claim result.size <= limits.size and every at, threshold in result { threshold <= limits[at] }

  if not (0 < sent <= limits.size) { return [] }
  highest = min(cap, limits[sent - 1])
  highest_thresholds(limits, sent - 1, highest) + [highest]
}

proof fn least_width_is_enough(
  layers: [Layer],
  sizes: [LayerSize],
  limits: [PacketCount],
  count: PacketCount,
  sent: Int,
  cap: PacketCount,
) {
  require are_sizes(sizes, layers), limits.size == sizes.size, 0 <= sent <= sizes.size
  decreases sent

  claim shares_size(highest_thresholds(limits, sent, cap), layers, count)
    == least_width(sizes, limits, count, sent, cap)

  if sent > 0 {
    highest = min(cap, limits[sent - 1])
    least_width_is_enough(layers, sizes, limits, count, sent - 1, highest)
  }
}

proof fn least_width_is_needed(
  layers: [Layer],
  sizes: [LayerSize],
  limits: [PacketCount],
  count: PacketCount,
  thresholds: [PacketCount],
  cap: PacketCount,
) {
  require are_sizes(sizes, layers), limits.size == sizes.size, thresholds.size <= sizes.size
  require is_ordered(thresholds, cap)
  require every at, threshold in thresholds { threshold <= limits[at] }

  claim shares_size(thresholds, layers, count)
    >= least_width(sizes, limits, count, thresholds.size, cap)

  last = thresholds.size - 1
  if last >= 0 {
    highest = min(cap, limits[last])
    least_width_is_needed(layers, sizes, limits, count, thresholds[..last], highest)

    // The last threshold is at most `highest`, so its stripe is at least as wide.
    narrower_at_higher(sizes[last], thresholds[last], highest, count)
  }
}

proof fn lower_cap_is_wider(
  sizes: [LayerSize],
  limits: [PacketCount],
  count: PacketCount,
  sent: Int,
  low: PacketCount,
  high: PacketCount,
) {
  require low <= high, limits.size == sizes.size, 0 <= sent <= sizes.size
  decreases sent

  claim least_width(sizes, limits, count, sent, low)
    >= least_width(sizes, limits, count, sent, high)

  if sent > 0 {
    limit = limits[sent - 1]
    lower_cap_is_wider(sizes, limits, count, sent - 1, min(low, limit), min(high, limit))
    narrower_at_higher(sizes[sent - 1], min(low, limit), min(high, limit), count)
  }
}

// The smallest packet that holds so many of the layers, within their limits.
spec fn least_size(
  sizes: [LayerSize],
  limits: [PacketCount],
  count: PacketCount,
  sent: Int,
) -> Int {
  if not (0 <= sent <= sizes.size) { return 0 }
  fixed_size = if sent == sizes.size { 19 } else { 21 }
  fixed_size + 6 * sent + least_width(sizes, limits, count, sent, count)
}

// The last layer saves 2 bytes of header, but costs at least 6.
proof fn least_size_grows(
  sizes: [LayerSize],
  limits: [PacketCount],
  count: PacketCount,
  low: Int,
  high: Int,
) {
  require 0 <= low <= high <= sizes.size, limits.size == sizes.size
  decreases high

  claim least_size(sizes, limits, count, low) <= least_size(sizes, limits, count, high)

  if low < high {
    least_size_grows(sizes, limits, count, low, high - 1)
    lower_cap_is_wider(sizes, limits, count, high - 1, min(count, limits[high - 1]), count)
  }
}

proof fn least_size_is_enough(
  layers: [Layer],
  sizes: [LayerSize],
  limits: [PacketCount],
  count: PacketCount,
  sent: Int,
) {
  require are_sizes(sizes, layers), are_limits(limits, layers, count), 0 <= sent <= sizes.size

  claim fits(
    highest_thresholds(limits, sent, count),
    layers,
    count,
    least_size(sizes, limits, count, sent),
    sent,
  )

  least_width_is_enough(layers, sizes, limits, count, sent, count)
}

proof fn least_size_is_needed(
  layers: [Layer],
  sizes: [LayerSize],
  limits: [PacketCount],
  count: PacketCount,
  sent: Int,
  rival: [PacketCount],
  packet_size: Int,
) {
  require are_sizes(sizes, layers), are_limits(limits, layers, count)
  require sent >= 0, fits(rival, layers, count, packet_size, sent)

  claim packet_size >= least_size(sizes, limits, count, sent)

  least_width_is_needed(layers, sizes, limits, count, rival, count)

  // Sending more layers never helps to fit.
  least_size_grows(sizes, limits, count, sent, rival.size)
}

proof fn least_size_is_smallest(
  layers: [Layer],
  sizes: [LayerSize],
  limits: [PacketCount],
  count: PacketCount,
  required: Int,
) {
  spec smallest = least_size(sizes, limits, count, required)

  require are_sizes(sizes, layers), are_limits(limits, layers, count), 0 <= required <= sizes.size

  claim is_smallest_size(smallest, layers, count, required)

  least_size_is_enough(layers, sizes, limits, count, required)
  prove every rival: List<PacketCount> {
    if fits(rival, layers, count, smallest - 1, required) { false }
  } by {
    least_size_is_needed(layers, sizes, limits, count, required, rival, smallest - 1)
  }
}

// Whether the problem's items are the leading layers.
spec fn is_for(problem: Problem, layers: [Layer]) -> Bool {
  problem.items.size <= layers.size <= max_layers and every at, item in problem.items {
    item.size == layers[at].bytes.size and item.overhead == added_overhead(at, layers.size)
  }
}

proof fn shares_agree(problem: Problem, layers: [Layer], thresholds: [PacketCount]) {
  require is_for(problem, layers), thresholds.size <= problem.items.size

  claim overhead(thresholds.size, layers.size - thresholds.size)
      + shares_size(thresholds, layers, problem.packet_count)
    == overhead(0, layers.size) + bytes_used(problem, thresholds)

  last = thresholds.size - 1
  if last >= 0 { shares_agree(problem, layers, thresholds[..last]) }
}

proof fn fits_is_plan(problem: Problem, request: Request, thresholds: [PacketCount]) {
  require is_for(problem, request.layers), thresholds.size <= problem.items.size
  require problem.packet_count == request.packet_count, problem.room == request.room(0)
  require problem.required == request.required
  require every at, item in problem.items { item.limit == request.limits[at] }

  claim request.allows(thresholds) == is_plan(problem, thresholds)

  shares_agree(problem, request.layers, thresholds)
}

proof fn shares_are_stripes(
  stripes: [Stripe],
  thresholds: [PacketCount],
  layers: [Layer],
  count: PacketCount,
) {
  require stripes.size == thresholds.size, stripes.size <= layers.size
  require every at, stripe in stripes {
    stripe.size == layers[at].bytes.size and stripe.threshold == thresholds[at]
  }

  claim total_width(stripes, count) == shares_size(thresholds, layers, count)

  last = stripes.size - 1
  if last >= 0 {
    shares_are_stripes(stripes[..last], thresholds[..last], layers, count)
  }
}
