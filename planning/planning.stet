// Checks what the sender asks for, and makes a plan of it.

part proofs/planning

import ../packets/layout {
  LayerSize, Layout, PacketCount, Stripe, added_overhead, max_layer_size, max_layers, max_packets,
  narrower_at_higher, overhead, stripe_width, total_width,
}
import ../packets/striping
import ../search/problem { Problem, bytes_used, is_ordered, is_plan }
import ../search/search
import ./forecast { Forecast }
import ./layer { Layer }
import ./ranking { is_no_worse }
import ./request { PlanError, Request }
import ./rules { fits, is_request, is_smallest_size, is_within_limit, shares_size, worths_of }

pub type Plan {
  layout: Layout,
  sizes: List<LayerSize>,  // Of all the layers that were offered.
  pub readonly expected_worth: F64,  // The mean worth of the layers that a receiver will restore.
  pub readonly layer_chances: List<F64>,  // Each offered layer's chance of being restored.
}
  // The stripes are those of the leading layers, and the rest are left out.
  claim @layout.stripes.size + @layout.left_out == @sizes.size
    and every at, stripe in @layout.stripes { stripe.size == @sizes[at] }

// How many of the last layers aren't sent.
pub fn Plan.layers_left_out(self) -> Size { @layout.left_out }

// How many packets each layer that's sent needs.
pub fn Plan.thresholds(self) -> List<Int> {
  claim result.size == @layout.stripes.size and result.is_sorted()
  claim every at, threshold in result { threshold == @layout.stripes[at].threshold }

  @layout.stripes.map(stripe => stripe.threshold)
}

pub data WrongSizes {}

WrongSizes is Shown {
  fn text(self) -> Text { "the layers don't have the sizes that the plan was made for" }
}

// `at` is the position, from 0, of the first layer that's sent and needs more than its limit.
pub data OverLimit { at: Int }

OverLimit is Shown {
  fn text(self) -> Text {
    "the plan needs more packets for layer {@at} than its limit allows"
  }
}

// Returns the packets to send. The layers may be others than the plan was made for, as long as they
// have the same sizes. That includes those that are left out, though their bytes aren't read.
// The plan has to keep the limit of each layer that it sends.
pub fn Plan.encode(self, layers: [Layer]) -> List<List<u8>> fails WrongSizes | OverLimit {
  claim never panics except ["deep recursion"]
  claim terminates
  claim succeeds == (@has_sizes_of(layers) and @keeps_limits(layers, @layout.stripes.size))
  claim (fails WrongSizes) == not @has_sizes_of(layers)
  claim if fails OverLimit { at } {
    @keeps_limits(layers, at) and not @keeps_limits(layers, at + 1)
  }

  claim if succeeds {
    result.size == @layout.packet_count
      and every bytes in result { bytes.size == @layout.packet_size }
  }

  claim if succeeds {
    any message: striping.Message {
      is_message_of(message, self, layers) and message.has_packets(result)
    }
  }

  claim if succeeds { result == striping.encode(@layout, @sent_bytes(layers)) }

  if layers.size != @sizes.size { fail WrongSizes {} }
  for at, size in @sizes {
    if layers[at].bytes.size != size { fail WrongSizes {} }
  }

  for at, stripe in @layout.stripes {
    if layers[at].limit is some(limit) and limit < stripe.threshold { fail OverLimit { at } }
  }

  striping.encode(@layout, @sent_bytes(layers))
}

spec fn Plan.has_sizes_of(self, layers: [Layer]) -> Bool {
  layers.size == @sizes.size and every at, size in @sizes { layers[at].bytes.size == size }
}

// Whether the plan keeps the limits of the layers that it sends, among those before `end`.
spec fn Plan.keeps_limits(self, layers: [Layer], end: Int) -> Bool {
  every at, stripe in @layout.stripes {
    if at < min(end, layers.size) { is_within_limit(stripe.threshold, layers[at]) }
  }
}

fn Plan.sent_bytes(self, layers: [Layer]) -> List<[u8]> {
  layers[..@layout.stripes.size].map(layer => layer.bytes)
}

// Whether the message has this plan in its header, and the leading layers that the plan sends.
pub spec fn is_message_of(message: striping.Message, found: Plan, layers: [Layer]) -> Bool {
  message.header.layout == found.layout
    and message.layers == layers.first_items(found.layout.stripes.size).map(layer => layer.bytes)
}

pub fn plan(
  layers: [Layer],
  packet_count: Int,
  packet_size: Int,
  chances: [F64],
  required: Int,
) -> Plan fails PlanError {
  claim if succeeds {
    result.layout.packet_count == packet_count
      and result.layout.packet_size == packet_size
      and result.sizes.size == layers.size
      and every at, layer in layers { result.sizes[at] == layer.bytes.size }
  }

  // The plan sends the required layers, and fits the caller's packets.
  claim if succeeds {
    is_request(layers, packet_count, chances, required)
      and fits(result.thresholds(), layers, packet_count, packet_size, required)
  }

  // No such plan is better, by the caller's own worths and chances, however many layers it sends.
  claim every rival: List<PacketCount> {
    if succeeds and fits(rival, layers, packet_count, packet_size, required) {
      is_no_worse(result.thresholds(), rival, worths_of(layers), chances)
    }
  }

  // A good request is only refused if no plan fits, and with the smallest size at which one would.
  claim if is_request(layers, packet_count, chances, required) and packet_size <= 1 << 56 {
    succeeds or fails :needs_packet_size(_)
  }

  claim if fails :needs_packet_size(needed) {
    needed > packet_size and is_smallest_size(needed, layers, packet_count, required)
  }

  // A bad request is never blamed on the packet size, and a good limit is never called bad.
  claim if fails :needs_packet_size(_) { is_request(layers, packet_count, chances, required) }
  claim if fails :bad_limit(at) { 0 <= at < layers.size and not is_within_limit(1, layers[at]) }

  request = Request(layers, packet_count, packet_size, chances, required)
  smallest = smallest_packet_size(request)
  if packet_size < smallest { fail :needs_packet_size(smallest) }

  plan_of(request, choose_thresholds(request))
}

// The smallest packet that holds the required layers.
fn smallest_packet_size(request: Request) -> Int {
  claim result == least_size(request, request.required)
  claim is_smallest_size(result, request.layers, request.packet_count, request.required)

  proof least_size_is_smallest(request)
  request.overhead(request.required) + narrowest(request, request.required)
}

// The fewest bytes of each packet that the stripes can take, if so many layers are sent. Each then
// has the highest threshold that its own limit and those of the later ones allow.
fn narrowest(request: Request, sent: Size) -> Int {
  proved require sent <= request.layers.size

  claim result == least_width(request, sent, request.packet_count)

  var width = 0, highest = request.packet_count
  for at in reverse 0..sent {
    invariant width + least_width(request, at, highest)
      == least_width(request, sent, request.packet_count)

    highest = min(highest, request.limit(at))
    width += request.width(at, highest)
  }

  width
}

// What sending one more layer adds to `narrowest`: its own stripe, and the widening of the earlier
// ones that its limit holds down. Asking `narrowest` again for each layer would be quadratic.
fn added_width(request: Request, sent: Size) -> Int {
  spec growth = least_width(request, sent + 1, request.packet_count)
    - least_width(request, sent, request.packet_count)

  proved require sent < request.layers.size

  claim result == growth

  limit = request.limit(sent)
  var added = request.width(sent, limit), highest = request.packet_count
  for at in reverse 0..sent {
    invariant highest >= limit
    invariant growth - added == least_width(request, at, limit) - least_width(request, at, highest)

    highest = min(highest, request.limit(at))
    if highest <= limit { break }
    added += request.width(at, limit) - request.width(at, highest)
  }

  added
}

// How many of the leading layers fit, at their highest thresholds. No plan can send more.
fn most_that_fit(request: Request) -> Size {
  proved require least_size(request, request.required) <= request.packet_size

  claim request.required <= result <= request.layers.size
  claim every sent in request.required..result + 1 {
    least_size(request, sent) <= request.packet_size
  }

  claim every rival: List<PacketCount> {
    if request.allows(rival) and rival.size > result { false }
  } by {
    least_size_is_needed(request, result + 1, rival, request.packet_size)
  }

  var used = narrowest(request, request.required)
  for at in request.required..request.layers.size {
    invariant used == least_width(request, at, request.packet_count)
    invariant every sent in request.required..at + 1 {
      least_size(request, sent) <= request.packet_size
    }

    used += added_width(request, at)
    if request.overhead(at + 1) + used > request.packet_size { return at }
  }

  request.layers.size
}

fn choose_thresholds(request: Request) -> List<PacketCount> {
  proved require least_size(request, request.required) <= request.packet_size

  claim request.allows(result)
  claim every rival: List<PacketCount> {
    if request.allows(rival) {
      is_no_worse(result, rival, worths_of(request.layers), request.chances)
    }
  }

  problem = ranking.problem_of(request, most_that_fit(request))
  prove every rival: List<PacketCount> { request.allows(rival) == is_plan(problem, rival) } by {
    if rival.size <= problem.items.size { fits_is_plan(problem, request, rival) }
  }

  prove is_plan(problem, highest_thresholds(request, request.required, request.packet_count)) by {
    least_size_is_enough(request, request.required)
  }

  best = search.best_thresholds(problem)
  prove best is not none  // The search never gives up.
  best else panic("the highest thresholds fit")
}

fn plan_of(request: Request, thresholds: [PacketCount]) -> Plan {
  proved require request.allows(thresholds)

  claim result.layout.packet_count == request.packet_count
    and result.layout.packet_size == request.packet_size
  claim result.sizes.size == request.layers.size
    and every at, layer in request.layers { result.sizes[at] == layer.bytes.size }
  claim result.layout.stripes.size == thresholds.size
    and every at, stripe in result.layout.stripes { stripe.threshold == thresholds[at] }

  forecast = Forecast(request.worths(), request.chances)
  Plan {
    layout: layout_of(request, thresholds),
    sizes: List.filled_by(request.layers.size, at => request.layer_size(at)),
    expected_worth: forecast.mean_worth(thresholds),
    layer_chances: forecast.layer_chances(thresholds),
  }
}

fn layout_of(request: Request, thresholds: [PacketCount]) -> Layout {
  proved require request.allows(thresholds)

  claim result.packet_count == request.packet_count and result.packet_size == request.packet_size
  claim result.stripes.size == thresholds.size
    and result.left_out == request.layers.size - thresholds.size
  claim every at, stripe in result.stripes {
    stripe.size == request.layers[at].bytes.size and stripe.threshold == thresholds[at]
  }

  stripes = List.filled_by(thresholds.size, at => Stripe {
    size: request.layer_size(at),
    threshold: thresholds[at],
  })

  proof shares_are_stripes(stripes, thresholds, request.layers, request.packet_count)
  left_out = request.layers.size - thresholds.size
  layout = Layout.of(request.packet_count, request.packet_size, stripes, left_out)
  prove layout is not none  // The check in `Layout.of` always passes.
  layout else panic("the search's thresholds are in order, and fit")
}
