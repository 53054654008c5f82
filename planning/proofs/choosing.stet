// Why the plans that the search compares are just those that fit the caller's packets.

part of choosing

// Whether the problem's items are the leading layers.
spec fn is_for(problem: Problem, layers: [Layer]) -> Bool {
  problem.items.size <= layers.size <= max_layers and every at, item in problem.items {
    item.size == layers[at].bytes.size and item.overhead == added_overhead(at, layers.size)
  }
}

proof fn shares_agree(problem: Problem, layers: [Layer], thresholds: [PacketCount]) {
  require is_for(problem, layers), thresholds.size <= problem.items.size

  claim overhead(thresholds.size, layers.size - thresholds.size)
      + shares_size(thresholds, layers, problem.packet_count)
    == overhead(0, layers.size) + bytes_used(problem, thresholds)

  last = thresholds.size - 1
  if last >= 0 { shares_agree(problem, layers, thresholds[..last]) }
}

proof fn fits_is_plan(problem: Problem, request: Request, thresholds: [PacketCount]) {
  require is_for(problem, request.layers), thresholds.size <= problem.items.size
  require problem.packet_count == request.packet_count,
    problem.room == request.packet_size - request.overhead(0)
  require problem.required == request.required
  require every at, item in problem.items { item.limit == request.limit(at) }

  claim request.allows(thresholds) == is_plan(problem, thresholds)

  shares_agree(problem, request.layers, thresholds)
}
