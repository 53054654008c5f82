// Spreads layers of data over equal packets, with stronger protection for earlier layers, so that
// the number of packets that arrive decides how many layers can be read.

pub module

import ./packets/layout
import ./packets/packet
import ./packets/receiving
import ./planning/chances
import ./planning/layer
import ./planning/plan
import ./planning/planning
import ./planning/request

pub type Layer = layer.Layer
pub type Plan = plan.Plan
pub type PlanError = request.PlanError
pub type WrongSizes = plan.WrongSizes
pub type OverLimit = plan.OverLimit
pub type Receiver = receiving.Receiver
pub type Progress = receiving.Progress
pub type PacketError = packet.PacketError
pub type PacketCount = layout.PacketCount
pub type Probability = chances.Probability

// Decides how many packets each layer should need, to get the best expected worth. Every layer is
// in the plan, none needs more packets than its `limit`, and an earlier one never needs more than a
// later one.
//
// `packet_size` is the whole packet, of which 19 bytes and 6 more for each layer aren't data.
// `arrivals[n]` is the chance that exactly n packets arrive, for n from 0 to `packet_count`. Only
// their proportions matter, so counts from a log will do.
pub fn plan(layers: [Layer], packet_count: Int, packet_size: Int, arrivals: [F64]) -> Plan
    fails PlanError {
  claim never panics except ["deep recursion"]
  claim terminates

  planning.plan(layers, packet_count, packet_size, arrivals, layers.size)
}

// Like `plan`, but it also decides how many of the leading layers to send. It sends at least the
// first `required`, and only leaves out later ones if they don't fit, or the expected worth is
// better without them. The limit of a layer that's left out counts for nothing.
//
// If any are left out, 21 bytes of each packet and 6 more for each layer that's sent aren't data.
pub fn plan_leading(
  layers: [Layer],
  packet_count: Int,
  packet_size: Int,
  arrivals: [F64],
  required: Int,
) -> Plan fails PlanError {
  claim never panics except ["deep recursion"]
  claim terminates

  planning.plan(layers, packet_count, packet_size, arrivals, required)
}

// Returns the chances to give `plan` for a link that loses each packet with probability `loss`,
// whatever happens to the others.
pub fn independent_loss(packet_count: PacketCount, loss: Probability) -> List<F64> {
  claim never panics
  claim terminates

  chances.independent_loss(packet_count, loss)
}

// Returns a number that all the packets of one message share. Where the packets of several messages
// are mixed, use it to pick each one's Receiver.
pub fn message_id(bytes: [u8]) -> u64 fails PacketError {
  claim never panics
  claim terminates

  packet.parse(bytes).header.id
}
