// The rules that take several calls to state, proved of the same calls that a user makes.

import ./layercast { Layer, PacketCount, Plan, Receiver }
import ./packets/receiving { follows, has_taken }
import ./packets/striping { Message }
import ./planning/ranking { is_no_worse }
import ./planning/rules { fits, is_request, is_smallest_size, worths_of }

// If any thresholds fit, there's a plan. It fits too, and it's no worse than they are.
pub proof fn no_plan_is_better(
  layers: [Layer],
  packet_count: PacketCount,
  packet_size: Size,
  chances: [F64],
  rival: List<PacketCount>,
) {
  require is_request(layers, packet_count, chances, layers.size),
    fits(rival, layers, packet_count, packet_size, layers.size)

  claim fits(
    layercast.plan(layers, packet_count, packet_size, chances).thresholds(),
    layers,
    packet_count,
    packet_size,
    layers.size,
  )
  claim is_no_worse(
    layercast.plan(layers, packet_count, packet_size, chances).thresholds(),
    rival,
    worths_of(layers),
    chances,
  )
}

// Makes a plan for the layers, and encodes them. The request may be a bad one.
pub fn send(
  layers: [Layer],
  packet_count: Int,
  packet_size: Int,
  chances: [F64],
) -> List<List<u8>> {
  // The link is never given other packets than were asked for.
  claim if succeeds {
    result.size == packet_count and every bytes in result { bytes.size == packet_size }
  }

  // A bad request is refused. A good one is only refused with the smallest size that would fit.
  claim is_request(layers, packet_count, chances, layers.size) or fails
  claim never fails layercast.WrongSizes
  claim never fails layercast.OverLimit
  claim if is_request(layers, packet_count, chances, layers.size) and packet_size <= 1 << 56 {
    succeeds or fails :needs_packet_size(_)
  }

  claim if fails :needs_packet_size(needed) {
    needed > packet_size and is_smallest_size(needed, layers, packet_count, layers.size)
  }

  layercast.plan(layers, packet_count, packet_size, chances).encode(layers)
}

// The same holds where only some layers are required, however many of the rest the rival sends.
pub proof fn no_leading_plan_is_better(
  layers: [Layer],
  packet_count: PacketCount,
  packet_size: Size,
  chances: [F64],
  required: Size,
  rival: List<PacketCount>,
) {
  require is_request(layers, packet_count, chances, required)
  require fits(rival, layers, packet_count, packet_size, required)

  claim fits(
    layercast.plan_leading(layers, packet_count, packet_size, chances, required).thresholds(),
    layers,
    packet_count,
    packet_size,
    required,
  )
  claim is_no_worse(
    layercast.plan_leading(layers, packet_count, packet_size, chances, required).thresholds(),
    rival,
    worths_of(layers),
    chances,
  )
}

// Like `send`, but only some layers are required. It returns the plan too.
pub fn send_leading(
  layers: [Layer],
  packet_count: Int,
  packet_size: Int,
  chances: [F64],
  required: Int,
) -> (Plan, List<List<u8>>) {
  claim if succeeds {
    result.1.size == packet_count and every bytes in result.1 { bytes.size == packet_size }
  }

  // No required layer is left out, and no other is without the sender being told.
  claim if succeeds {
    sent = result.0.thresholds().size
    sent >= required and sent + result.0.layers_left_out() == layers.size
  }

  claim is_request(layers, packet_count, chances, required) or fails
  claim never fails layercast.WrongSizes
  claim never fails layercast.OverLimit
  claim if is_request(layers, packet_count, chances, required) and packet_size <= 1 << 56 {
    succeeds or fails :needs_packet_size(_)
  }

  claim if fails :needs_packet_size(needed) {
    needed > packet_size and is_smallest_size(needed, layers, packet_count, required)
  }

  plan = layercast.plan_leading(layers, packet_count, packet_size, chances, required)
  packets = plan.encode(layers)
  (plan, packets)
}

// Encodes the layers, and gives a new receiver the packets in `arrivals`. They may be any of them,
// in any order, and may repeat.
pub fn deliver(plan: Plan, layers: [Layer], arrivals: [u16]) -> Receiver {
  spec count = different(arrivals)
  spec thresholds = plan.thresholds()

  // No packet is refused.
  claim never fails layercast.PacketError

  // The receiver has just the layers whose thresholds were reached, each exactly as it was sent.
  claim if succeeds {
    result.layers.size <= layers.size and every at, layer in layers {
      if at < thresholds.size and count >= thresholds[at] {
        at < result.layers.size and result.layers[at] == layer.bytes
      } else {
        at >= result.layers.size
      }
    }
  }

  // As many packets as a sent layer's limit restore it, whatever limits the plan was made with.
  claim if succeeds {
    every at, layer in layers {
      if at < thresholds.size and layer.limit is some(limit) and count >= limit {
        at < result.layers.size and result.layers[at] == layer.bytes
      }
    }
  }

  // It says just how many more would reach the next threshold. It only says that the message is
  // complete if it has every layer that was offered.
  claim if succeeds {
    result.packets_received() == count and match result.progress() {
      :no_packets => count == 0
      :needs(more) => count + more == thresholds.get(result.layers.size)
      :complete => result.layers.size == layers.size
      :cut_short(left_out) => left_out > 0
        and result.layers.size == thresholds.size
        and left_out == layers.size - thresholds.size
    }
  }

  // From its first packet, it knows how many layers were sent and how many weren't.
  claim if succeeds {
    if count == 0 {
      result.layers_sent() is none and result.layers_left_out() is none
    } else {
      result.layers_sent() == thresholds.size
        and result.layers_left_out() == layers.size - thresholds.size
    }
  }

  packets = plan.encode(layers)
  var receiver = Receiver()
  for done, index in arrivals {
    invariant every message: Message {
      if message.has_packets(packets) { follows(receiver, message) }
    }

    invariant every other: u16 { has_taken(receiver, other) == arrivals[..done].has(other) }
    invariant receiver.packets_received() == different(arrivals[..done])

    bytes = packets[index]
    prove every message: Message {
      if message.has_packets(packets) { message.has_packet(index, bytes) }
    }

    // The packet is taken because it's from the message that the receiver follows.
    prove any message: Message {
      follows(receiver, message) and message.has_packet(index, bytes)
    }

    receiver.add(bytes)
  }

  receiver
}

// Makes a plan, by `plan_leading` if `required` is given and otherwise by `plan`, and delivers some
// of its packets. It returns the plan too.
pub fn plan_and_deliver(
  layers: [Layer],
  packet_count: Int,
  packet_size: Int,
  chances: [F64],
  required: Int?,
  arrivals: [u16],
) -> (Plan, Receiver) {
  // Whoever has as many packets as a sent layer's limit can read it, whichever packets they are.
  claim if succeeds {
    every at, layer in layers {
      if at < result.0.thresholds().size
          and layer.limit is some(limit)
          and different(arrivals) >= limit {
        at < result.1.layers.size and result.1.layers[at] == layer.bytes
      }
    }
  }

  plan = if required is some(count) {
    layercast.plan_leading(layers, packet_count, packet_size, chances, count)
  } else {
    layercast.plan(layers, packet_count, packet_size, chances)
  }

  receiver = deliver(plan, layers, arrivals)
  (plan, receiver)
}

// How many different indexes there are.
spec fn different(indexes: [u16]) -> Int {
  last = indexes.last() else return 0
  earlier = indexes[..indexes.size - 1]
  different(earlier) + if earlier.has(last) { 0 } else { 1 }
}

// The packets give away nothing of the bytes that are left out. The worths and limits that `encode`
// accepts have no effect on them either.
pub proof fn left_out_bytes_are_ignored(plan: Plan, layers: [Layer], others: [Layer]) {
  spec sent = plan.thresholds().size

  require sent <= layers.size, sent <= others.size
  require layers[..sent].map(layer => layer.bytes) == others[..sent].map(layer => layer.bytes)

  claim if plan.encode(layers) returns packets and plan.encode(others) returns other_packets {
    packets == other_packets
  }
}
