// Why the plans that the search compares are just those that fit the caller's packets.

part of planning

spec fn are_sizes(sizes: [LayerSize], layers: [Layer]) -> Bool {
  sizes.size == layers.size and every at, layer in layers { sizes[at] == layer.bytes.size }
}

proof fn highest_thresholds_are_narrowest(
  layers: [Layer],
  sizes: [LayerSize],
  count: PacketCount,
  thresholds: [Int],
) {
  spec narrowest = sizes[..thresholds.size].sum(size => stripe_width(size, count, count))

  require are_sizes(sizes, layers), thresholds.size <= sizes.size
  require every threshold in thresholds { 1 <= threshold <= count }

  claim shares_size(thresholds, layers, count) >= narrowest
  claim if every threshold in thresholds { threshold == count } {
    shares_size(thresholds, layers, count) == narrowest
  }

  last = thresholds.size - 1
  if last >= 0 {
    highest_thresholds_are_narrowest(layers, sizes, count, thresholds[..last])
    narrower_at_higher(sizes[last], thresholds[last], count, count)
  }
}

// The smallest packet that holds so many of the layers.
spec fn least_size(sizes: [LayerSize], count: PacketCount, sent: Int) -> Int {
  if not (0 <= sent <= sizes.size) { return 0 }
  fixed_size = if sent == sizes.size { 19 } else { 21 }
  fixed_size + 6 * sent + sizes[..sent].sum(size => stripe_width(size, count, count))
}

// The last layer saves 2 bytes of header, but costs at least 6.
proof fn least_size_grows(sizes: [LayerSize], count: PacketCount, low: Int, high: Int) {
  require 0 <= low <= high <= sizes.size
  decreases high

  claim least_size(sizes, count, low) <= least_size(sizes, count, high)

  if low < high { least_size_grows(sizes, count, low, high - 1) }
}

proof fn least_size_is_enough(layers: [Layer], sizes: [LayerSize], count: PacketCount, sent: Int) {
  spec highest = sizes[..sent].map(_ => count)

  require are_sizes(sizes, layers), 0 <= sent <= sizes.size

  claim fits(highest, layers, count, least_size(sizes, count, sent), sent)

  highest_thresholds_are_narrowest(layers, sizes, count, highest)
}

proof fn least_size_is_needed(
  layers: [Layer],
  sizes: [LayerSize],
  count: PacketCount,
  sent: Int,
  rival: [PacketCount],
  packet_size: Int,
) {
  require are_sizes(sizes, layers), sent >= 0, fits(rival, layers, count, packet_size, sent)

  claim packet_size >= least_size(sizes, count, sent)

  highest_thresholds_are_narrowest(layers, sizes, count, rival)
  least_size_grows(sizes, count, sent, rival.size)  // Sending more layers never helps to fit.
}

proof fn least_size_is_smallest(
  layers: [Layer],
  sizes: [LayerSize],
  count: PacketCount,
  required: Int,
) {
  spec smallest = least_size(sizes, count, required)

  require are_sizes(sizes, layers), 0 <= required <= sizes.size

  claim is_smallest_size(smallest, layers, count, required)

  least_size_is_enough(layers, sizes, count, required)
  prove every rival: List<PacketCount> {
    if fits(rival, layers, count, smallest - 1, required) { false }
  } by {
    least_size_is_needed(layers, sizes, count, required, rival, smallest - 1)
  }
}

// Whether the problem's items are the leading layers.
spec fn is_for(problem: search.Problem, layers: [Layer]) -> Bool {
  problem.items.size <= layers.size
    and every at, item in problem.items { item.size == layers[at].bytes.size }
}

proof fn shares_agree(problem: search.Problem, layers: [Layer], thresholds: [PacketCount]) {
  require is_for(problem, layers), thresholds.size <= problem.items.size

  claim shares_size(thresholds, layers, problem.packet_count)
    == search.bytes_of(problem, thresholds)

  last = thresholds.size - 1
  if last >= 0 { shares_agree(problem, layers, thresholds[..last]) }
}

proof fn fits_is_plan(problem: search.Problem, request: Request, thresholds: [PacketCount]) {
  require is_for(problem, request.layers), thresholds.size == problem.items.size
  require problem.packet_count == request.packet_count,
    problem.room == request.room(problem.items.size)
  require request.required <= thresholds.size

  claim request.allows(thresholds) == search.is_plan(problem, thresholds)

  shares_agree(problem, request.layers, thresholds)
}

proof fn shares_are_stripes(
  stripes: [Stripe],
  thresholds: [PacketCount],
  layers: [Layer],
  count: PacketCount,
) {
  require stripes.size == thresholds.size, stripes.size <= layers.size
  require every at, stripe in stripes {
    stripe.size == layers[at].bytes.size and stripe.threshold == thresholds[at]
  }

  claim total_width(stripes, count) == shares_size(thresholds, layers, count)

  last = stripes.size - 1
  if last >= 0 {
    shares_are_stripes(stripes[..last], thresholds[..last], layers, count)
  }
}
