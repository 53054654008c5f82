// Checks what the sender asks for, and makes a plan of it.

part proofs/planning

import ../packets/layout {
  LayerSize, Layout, PacketCount, Stripe, added_overhead, max_layer_size, max_layers, max_packets,
  narrower_at_higher, overhead, stripe_width, total_width,
}
import ../packets/striping
import ../search/problem { Problem, bytes_used, is_ordered, is_plan }
import ../search/search
import ./forecast { Forecast }
import ./layer { Layer }
import ./ranking { is_no_worse }
import ./rules { fits, is_request, is_smallest_size, is_within_limit, shares_size, worths_of }
import ./weights { is_weight }

pub type Plan {
  layout: Layout,
  sizes: List<LayerSize>,  // Of all the layers that were offered.
  pub readonly expected_worth: F64,  // The mean worth of the layers that a receiver will restore.
  pub readonly layer_chances: List<F64>,  // Each offered layer's chance of being restored.
}
  // The stripes are those of the leading layers, and the rest are left out.
  claim @layout.stripes.size + @layout.left_out == @sizes.size
    and every at, stripe in @layout.stripes { stripe.size == @sizes[at] }

// How many of the last layers aren't sent.
pub fn Plan.layers_left_out(self) -> Size { @layout.left_out }

// How many packets each layer that's sent needs.
pub fn Plan.thresholds(self) -> List<Int> {
  claim result.size == @layout.stripes.size and result.is_sorted()
  claim every at, threshold in result { threshold == @layout.stripes[at].threshold }

  @layout.stripes.map(stripe => stripe.threshold)
}

pub data WrongSizes {}

WrongSizes is Shown {
  fn text(self) -> Text { "the layers don't have the sizes that the plan was made for" }
}

// `at` is the position, from 0, of the first layer that's sent and needs more than its limit.
pub data OverLimit { at: Int }

OverLimit is Shown {
  fn text(self) -> Text {
    "the plan needs more packets for layer {@at} than its limit allows"
  }
}

// Returns the packets to send. The layers may be others than the plan was made for, as long as they
// have the same sizes. That includes those that are left out, though their bytes aren't read.
// The plan has to keep the limit of each layer that it sends.
pub fn Plan.encode(self, layers: [Layer]) -> List<List<u8>> fails WrongSizes | OverLimit {
  claim never panics except ["deep recursion"]
  claim terminates
  claim succeeds == (@has_sizes_of(layers) and @keeps_limits(layers, @layout.stripes.size))
  claim (fails WrongSizes) == not @has_sizes_of(layers)
  claim if fails OverLimit { at } {
    @keeps_limits(layers, at) and not @keeps_limits(layers, at + 1)
  }

  claim if succeeds {
    result.size == @layout.packet_count
      and every bytes in result { bytes.size == @layout.packet_size }
  }

  claim if succeeds {
    any message: striping.Message {
      is_message_of(message, self, layers) and message.has_packets(result)
    }
  }

  claim if succeeds { result == striping.encode(@layout, @sent_bytes(layers)) }

  if layers.size != @sizes.size { fail WrongSizes {} }
  for at, size in @sizes {
    if layers[at].bytes.size != size { fail WrongSizes {} }
  }

  for at, stripe in @layout.stripes {
    if layers[at].limit is some(limit) and limit < stripe.threshold { fail OverLimit { at } }
  }

  striping.encode(@layout, @sent_bytes(layers))
}

spec fn Plan.has_sizes_of(self, layers: [Layer]) -> Bool {
  layers.size == @sizes.size and every at, size in @sizes { layers[at].bytes.size == size }
}

// Whether the plan keeps the limits of the layers that it sends, among those before `end`.
spec fn Plan.keeps_limits(self, layers: [Layer], end: Int) -> Bool {
  every at, stripe in @layout.stripes {
    if at < min(end, layers.size) { is_within_limit(stripe.threshold, layers[at]) }
  }
}

fn Plan.sent_bytes(self, layers: [Layer]) -> List<[u8]> {
  layers[..@layout.stripes.size].map(layer => layer.bytes)
}

// Whether the message has this plan in its header, and the leading layers that the plan sends.
pub spec fn is_message_of(message: striping.Message, found: Plan, layers: [Layer]) -> Bool {
  message.header.layout == found.layout
    and message.layers == layers.first_items(found.layout.stripes.size).map(layer => layer.bytes)
}

// `bad_worth`, `bad_limit`, `layer_too_large` and `bad_chance` hold a position in their list,
// from 0.
pub type PlanError =
  | bad_packet_count
  | packet_too_large
  | wrong_number_of_chances
  | bad_chance(Int)
  | all_chances_zero
  | too_many_layers
  | layer_too_large(Int)
  | bad_worth(Int)
  | needs_packet_size(Int)  // The smallest packet size that would hold the required layers.
  | bad_required_count
  | bad_limit(Int)

PlanError is Shown {
  fn text(self) -> Text {
    match self {
      :bad_packet_count => "the packet count must be from 1 to {max_packets}"
      :packet_too_large => "the packet size is more than memory could hold"
      :wrong_number_of_chances => "there must be a chance for each count from 0 to the packet count"
      :bad_chance(count) => "the chance of {count} packets is negative or isn't finite"
      :all_chances_zero => "the chances are all 0"
      :too_many_layers => "there are more than {max_layers} layers"
      :layer_too_large(at) => "layer {at} has more than {max_layer_size} bytes"
      :bad_worth(at) => "the worth of layer {at} is negative or isn't finite"
      :needs_packet_size(size) => "the layers don't fit: the packets would need {size} bytes each"
      :bad_required_count => "the number of layers required must be from 0 to all of them"
      :bad_limit(at) => "the limit of layer {at} is less than 1 packet"
    }
  }
}

pub fn plan(
  layers: [Layer],
  packet_count: Int,
  packet_size: Int,
  chances: [F64],
  required: Int,
) -> Plan fails PlanError {
  claim if succeeds {
    result.layout.packet_count == packet_count
      and result.layout.packet_size == packet_size
      and result.sizes.size == layers.size
      and every at, layer in layers { result.sizes[at] == layer.bytes.size }
  }

  // The plan sends the required layers, and fits the caller's packets.
  claim if succeeds {
    is_request(layers, packet_count, chances, required)
      and fits(result.thresholds(), layers, packet_count, packet_size, required)
  }

  // No such plan is better, by the caller's own worths and chances, however many layers it sends.
  claim every rival: List<PacketCount> {
    if succeeds and fits(rival, layers, packet_count, packet_size, required) {
      is_no_worse(result.thresholds(), rival, worths_of(layers), chances)
    }
  }

  // A good request is only refused if no plan fits, and with the smallest size at which one would.
  claim if is_request(layers, packet_count, chances, required) and packet_size <= 1 << 56 {
    succeeds or fails :needs_packet_size(_)
  }

  claim if fails :needs_packet_size(needed) {
    needed > packet_size and is_smallest_size(needed, layers, packet_count, required)
  }

  // A bad request is never blamed on the packet size, and a good limit is never called bad.
  claim if fails :needs_packet_size(_) { is_request(layers, packet_count, chances, required) }
  claim if fails :bad_limit(at) { 0 <= at < layers.size and not is_within_limit(1, layers[at]) }

  count = PacketCount.of(packet_count) else fail :bad_packet_count
  check_chances(chances, count)
  sizes = checked_sizes(layers)
  limits = checked_limits(layers, count)
  if not (0 <= required <= layers.size) { fail :bad_required_count }

  smallest = overhead(required, sizes.size - required) + narrowest(sizes, limits, count, required)
  proof least_size_is_smallest(layers, sizes, limits, count, required)
  if packet_size < smallest { fail :needs_packet_size(smallest) }

  size = Size.of(packet_size) else fail :packet_too_large
  worths = layers.map(layer => layer.worth)
  request = Request {
    layers,
    sizes,
    worths,
    limits,
    chances,
    packet_count: count,
    packet_size: size,
    required,
  }

  forecast = Forecast(worths, chances)
  found = choose_thresholds(request)

  Plan {
    layout: layout_of(request, found),
    sizes,
    expected_worth: forecast.mean_worth(found),
    layer_chances: forecast.layer_chances(found),
  }
}

fn check_chances(chances: [F64], packet_count: PacketCount) fails PlanError {
  if chances.size != packet_count + 1 { fail :wrong_number_of_chances }
  if chances.find_where(chance => not is_weight(chance)) is some(at) { fail :bad_chance(at) }
  if chances.all(chance => chance == 0.0) { fail :all_chances_zero }
}

fn checked_sizes(layers: [Layer]) -> List<LayerSize> fails PlanError {
  claim if succeeds {
    result.size == layers.size and every at, layer in layers { result[at] == layer.bytes.size }
  }

  if layers.size > max_layers { fail :too_many_layers }
  if layers.find_where(layer => not is_weight(layer.worth)) is some(at) { fail :bad_worth(at) }

  var sizes = List<LayerSize>()
  for at, layer in layers {
    sizes.push(LayerSize.of(layer.bytes.size) else fail :layer_too_large(at))
  }

  sizes
}

// Returns the highest threshold that each layer may have, by its own limit and the packet count.
fn checked_limits(layers: [Layer], packet_count: PacketCount) -> List<PacketCount> fails PlanError {
  claim if succeeds { are_limits(result, layers, packet_count) }

  var limits = List<PacketCount>()
  for at, layer in layers {
    limit = layer.limit else packet_count
    if limit < 1 { fail :bad_limit(at) }
    limits.push(min(limit, packet_count))
  }

  limits
}

// What the sender asked for, once it has been checked.
type Request {
  layers: [Layer],
  sizes: [LayerSize],
  worths: [F64],
  limits: [PacketCount],
  chances: [F64],
  packet_count: PacketCount,
  packet_size: Size,
  required: Size,
}
  claim are_sizes(@sizes, @layers) and @worths.size == @layers.size
  claim are_limits(@limits, @layers, @packet_count)
  claim @required <= @layers.size <= max_layers and @chances.size == @packet_count + 1

spec fn Request.allows(self, thresholds: [PacketCount]) -> Bool {
  fits(thresholds, @layers, @packet_count, @packet_size, @required)
}

// The fewest bytes of each packet that the stripes can take, if so many layers are sent. Each then
// has the highest threshold that its own limit and those of the later ones allow.
fn narrowest(sizes: [LayerSize], limits: [PacketCount], count: PacketCount, sent: Size) -> Int {
  proved require sent <= sizes.size and sizes.size == limits.size and sizes.size <= max_layers

  claim result == least_width(sizes, limits, count, sent, count)

  var width = 0, highest = count
  for at in reverse 0..sent {
    invariant width + least_width(sizes, limits, count, at, highest)
      == least_width(sizes, limits, count, sent, count)

    highest = min(highest, limits[at])
    width += stripe_width(sizes[at], highest, count)
  }

  width
}

// What sending one more layer adds to `narrowest`: its own stripe, and the widening of the earlier
// ones that its limit holds down. Asking `narrowest` again for each layer would be quadratic.
fn added_width(sizes: [LayerSize], limits: [PacketCount], count: PacketCount, sent: Size) -> Int {
  spec growth = least_width(sizes, limits, count, sent + 1, count)
    - least_width(sizes, limits, count, sent, count)

  proved require sent < sizes.size and sizes.size == limits.size and sizes.size <= max_layers
  proved require limits[sent] <= count

  claim result == growth

  limit = limits[sent]
  var added = stripe_width(sizes[sent], limit, count), highest = count
  for at in reverse 0..sent {
    invariant highest >= limit
    invariant growth - added
      == least_width(sizes, limits, count, at, limit)
        - least_width(sizes, limits, count, at, highest)

    highest = min(highest, limits[at])
    if highest <= limit { break }
    added += stripe_width(sizes[at], limit, count) - stripe_width(sizes[at], highest, count)
  }

  added
}

fn choose_thresholds(request: Request) -> List<PacketCount> {
  proved require least_size(request.sizes, request.limits, request.packet_count, request.required)
    <= request.packet_size

  claim request.allows(result)
  claim every rival: List<PacketCount> {
    if request.allows(rival) { is_no_worse(result, rival, request.worths, request.chances) }
  }

  count = request.packet_count
  problem = ranking.problem_of(
    request.sizes,
    request.worths,
    request.limits,
    request.chances,
    count,
    request.room(0),
    request.required,
    most_that_fit(request),
  )
  prove every rival: List<PacketCount> { request.allows(rival) == is_plan(problem, rival) } by {
    if rival.size <= problem.items.size { fits_is_plan(problem, request, rival) }
  }

  prove is_plan(problem, highest_thresholds(request.limits, request.required, count)) by {
    least_size_is_enough(request.layers, request.sizes, request.limits, count, request.required)
  }

  best = search.best_thresholds(problem)
  prove best is not none  // The search never gives up.
  best else panic("the highest thresholds fit")
}

fn most_that_fit(request: Request) -> Size {
  proved require least_size(request.sizes, request.limits, request.packet_count, request.required)
    <= request.packet_size

  claim request.required <= result <= request.layers.size
  claim every sent in request.required..result + 1 {
    least_size(request.sizes, request.limits, request.packet_count, sent) <= request.packet_size
  }

  claim every rival: List<PacketCount> {
    if request.allows(rival) and rival.size > result { false }
  } by {
    least_size_is_needed(
      request.layers,
      request.sizes,
      request.limits,
      request.packet_count,
      result + 1,
      rival,
      request.packet_size,
    )
  }

  count = request.packet_count
  var used = narrowest(request.sizes, request.limits, count, request.required)
  for at in request.required..request.layers.size {
    invariant used == least_width(request.sizes, request.limits, count, at, count)
    invariant every sent in request.required..at + 1 {
      least_size(request.sizes, request.limits, count, sent) <= request.packet_size
    }

    used += added_width(request.sizes, request.limits, count, at)
    if used > request.room(at + 1) { return at }
  }

  request.layers.size
}

// The bytes in each packet that the stripes may use, if so many layers are sent.
fn Request.room(self, sent: Size) -> Int {
  require sent <= @layers.size

  @packet_size - overhead(sent, @layers.size - sent)
}

fn layout_of(request: Request, thresholds: [PacketCount]) -> Layout {
  proved require request.allows(thresholds)

  claim result.packet_count == request.packet_count and result.packet_size == request.packet_size
  claim result.stripes.size == thresholds.size
    and result.left_out == request.layers.size - thresholds.size
  claim every at, stripe in result.stripes {
    stripe.size == request.sizes[at] and stripe.threshold == thresholds[at]
  }

  stripes = List.filled_by(thresholds.size, at => Stripe {
    size: request.sizes[at],
    threshold: thresholds[at],
  })

  proof shares_are_stripes(stripes, thresholds, request.layers, request.packet_count)
  left_out = request.layers.size - thresholds.size
  layout = Layout.of(request.packet_count, request.packet_size, stripes, left_out)
  prove layout is not none  // The check in `Layout.of` always passes.
  layout else panic("the search's thresholds are in order, and fit")
}
