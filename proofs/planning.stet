// Why the plans that the search compares are just those that fit the caller's packets.

part of planning

spec fn are_sizes(sizes: [LayerSize], layers: [Layer]) -> Bool {
  sizes.size == layers.size and every at, layer in layers { sizes[at] == layer.bytes.size }
}

proof fn highest_thresholds_are_narrowest(
  layers: [Layer],
  sizes: [LayerSize],
  count: PacketCount,
  thresholds: [Int],
) {
  spec narrowest = sizes[..thresholds.size].sum(size => stripe_width(size, count, count))

  require are_sizes(sizes, layers), thresholds.size <= sizes.size
  require every threshold in thresholds { 1 <= threshold <= count }

  claim shares_size(thresholds, layers, count) >= narrowest
  claim if every threshold in thresholds { threshold == count } {
    shares_size(thresholds, layers, count) == narrowest
  }

  last = thresholds.size - 1
  if last >= 0 {
    highest_thresholds_are_narrowest(layers, sizes, count, thresholds[..last])
    narrower_at_higher(sizes[last], thresholds[last], count, count)
  }
}

proof fn highest_thresholds_are_smallest(
  layers: [Layer],
  sizes: [LayerSize],
  count: PacketCount,
  smallest: Int,
) {
  require are_sizes(sizes, layers)
  require smallest == 19 + 6 * sizes.size + sizes.sum(size => stripe_width(size, count, count))

  claim is_smallest_size(smallest, layers, count, layers.size)
  claim fits(layers.map(_ => count), layers, count, smallest, layers.size)

  highest_thresholds_are_narrowest(layers, sizes, count, layers.map(_ => count))
  prove every rival: List<PacketCount> {
    if fits(rival, layers, count, smallest - 1, layers.size) { false }
  } by {
    highest_thresholds_are_narrowest(layers, sizes, count, rival)
  }
}

spec fn is_for(problem: search.Problem, layers: [Layer]) -> Bool {
  problem.items.size == layers.size
    and every at, layer in layers { problem.items[at].size == layer.bytes.size }
}

proof fn shares_agree(problem: search.Problem, layers: [Layer], thresholds: [PacketCount]) {
  require is_for(problem, layers)

  claim shares_size(thresholds, layers, problem.packet_count)
    == search.bytes_of(problem, thresholds)

  last = thresholds.size - 1
  if 0 <= last < layers.size { shares_agree(problem, layers, thresholds[..last]) }
}

proof fn fits_is_plan(
  problem: search.Problem,
  layers: [Layer],
  thresholds: [PacketCount],
  packet_size: Int,
) {
  require is_for(problem, layers), 19 + 6 * layers.size + problem.room == packet_size

  claim fits(thresholds, layers, problem.packet_count, packet_size, layers.size)
    == search.is_plan(problem, thresholds)

  shares_agree(problem, layers, thresholds)
}
