// What the claims mean by a good request, and by a plan that fits. ranking.stet says which plan is
// best. None of this runs, and it calls none of the code that it judges.

import ../packets/layout { PacketCount }
import ./layer { Layer }

// Whether `plan` takes these, given a packet size that's large enough.
pub spec fn is_request(layers: [Layer], packet_count: Int, chances: [F64], required: Int) -> Bool {
  1 <= packet_count <= 65_535
    and 0 <= required <= layers.size <= 65_535
    and (every layer in layers {
      layer.bytes.size < 1 << 32 and layer.worth.is_finite() and layer.worth >= 0.0
    })
    and (every layer in layers { is_within_limit(1, layer) })
    and chances.size == packet_count + 1
    and (every chance in chances { chance.is_finite() and chance >= 0.0 })
    and any chance in chances { chance != 0.0 }
}

pub spec fn is_within_limit(threshold: Int, layer: Layer) -> Bool {
  if layer.limit is some(limit) { threshold <= limit } else { true }
}

// Whether there's a threshold for each required layer and perhaps for later ones, they're in order,
// within reach and within their layers' limits, and a packet of this size holds a header and a
// share of each of those layers.
pub spec fn fits(
  thresholds: [Int],
  layers: [Layer],
  packet_count: Int,
  packet_size: Int,
  required: Int,
) -> Bool {
  fixed_size = if thresholds.size == layers.size { 19 } else { 21 }
  required <= thresholds.size <= layers.size
    and (every at, threshold in thresholds {
      every earlier in 0..at { thresholds[earlier] <= threshold }
    })
    and (every threshold in thresholds { 1 <= threshold <= packet_count })
    and (every at, threshold in thresholds { is_within_limit(threshold, layers[at]) })
    and fixed_size + 6 * thresholds.size + shares_size(thresholds, layers, packet_count)
      <= packet_size
}

// Each layer's size divided by its threshold, and rounded up to whole symbols.
pub spec fn shares_size(thresholds: [Int], layers: [Layer], packet_count: Int) -> Int {
  last = thresholds.size - 1
  if not (0 <= last < layers.size) or thresholds[last] < 1 { return 0 }
  share = (layers[last].bytes.size + thresholds[last] - 1) / thresholds[last]
  padding = if packet_count > 256 { share % 2 } else { 0 }
  shares_size(thresholds[..last], layers, packet_count) + share + padding
}

pub spec fn is_smallest_size(size: Int, layers: [Layer], packet_count: Int, required: Int) -> Bool {
  opaque

  (any thresholds: List<PacketCount> { fits(thresholds, layers, packet_count, size, required) })
    and every rival: List<PacketCount> { not fits(rival, layers, packet_count, size - 1, required) }
}

pub spec fn worths_of(layers: [Layer]) -> [F64] { layers.map(layer => layer.worth) }
