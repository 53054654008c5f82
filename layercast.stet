// Spreads layers of data over equal packets, with stronger protection for earlier layers, so that
// the number of packets that arrive decides how many layers can be read.

pub module

import ./chances
import ./layout
import ./planning

pub type Layer = planning.Layer
pub type Plan = planning.Plan
pub type PlanError = planning.PlanError
pub type WrongSizes = planning.WrongSizes
pub type PacketCount = layout.PacketCount
pub type Probability = chances.Probability

// Decides how many packets each layer should need, to get the best expected worth. Every layer is
// in the plan, and an earlier one never needs more packets than a later one.
//
// `packet_size` is the whole packet, of which 19 bytes and 6 more for each layer aren't data.
// `arrivals[n]` is the chance that exactly n packets arrive, for n from 0 to `packet_count`. Only
// their proportions matter, so counts from a log will do.
pub fn plan(layers: [Layer], packet_count: Int, packet_size: Int, arrivals: [F64]) -> Plan
    fails PlanError {
  planning.plan(layers, packet_count, packet_size, arrivals)
}

// Returns the chances to give `plan` for a link that loses each packet with probability `loss`,
// whatever happens to the others.
pub fn independent_loss(packet_count: PacketCount, loss: Probability) -> List<F64> {
  chances.independent_loss(packet_count, loss)
}
