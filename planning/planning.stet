// The steps from what the sender asks for to a plan, and all that's promised of that plan.

import ../packets/layout { PacketCount }
import ./choosing { choose_thresholds }
import ./fitting { smallest_packet_size }
import ./layer { Layer }
import ./plan { Plan }
import ./ranking { is_no_worse }
import ./request { PlanError, Request }
import ./rules { fits, is_request, is_smallest_size, is_within_limit, worths_of }

pub fn plan(
  layers: [Layer],
  packet_count: Int,
  packet_size: Int,
  chances: [F64],
  required: Int,
) -> Plan fails PlanError {
  claim if succeeds {
    result.layout.packet_count == packet_count
      and result.layout.packet_size == packet_size
      and result.sizes.size == layers.size
      and every at, layer in layers { result.sizes[at] == layer.bytes.size }
  }

  // The plan sends the required layers, and fits the caller's packets.
  claim if succeeds {
    is_request(layers, packet_count, chances, required)
      and fits(result.thresholds(), layers, packet_count, packet_size, required)
  }

  // No such plan is better, by the caller's own worths and chances, however many layers it sends.
  claim every rival: List<PacketCount> {
    if succeeds and fits(rival, layers, packet_count, packet_size, required) {
      is_no_worse(result.thresholds(), rival, worths_of(layers), chances)
    }
  }

  // A good request is only refused if no plan fits, and with the smallest size at which one would.
  claim if is_request(layers, packet_count, chances, required) and packet_size <= 1 << 56 {
    succeeds or fails :needs_packet_size(_)
  }

  claim if fails :needs_packet_size(needed) {
    needed > packet_size and is_smallest_size(needed, layers, packet_count, required)
  }

  // A bad request is never blamed on the packet size, and a good limit is never called bad.
  claim if fails :needs_packet_size(_) { is_request(layers, packet_count, chances, required) }
  claim if fails :bad_limit(at) { 0 <= at < layers.size and not is_within_limit(1, layers[at]) }

  request = Request(layers, packet_count, packet_size, chances, required)
  smallest = smallest_packet_size(request)
  if packet_size < smallest { fail :needs_packet_size(smallest) }

  Plan(request, choose_thresholds(request))
}
