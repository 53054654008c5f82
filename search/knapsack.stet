// A problem as a knapsack, in which every item gets a level, and no item's is above a later one's.
//
// A level is a position among the thresholds that are worth trying, and the one after them all
// leaves the item out. A higher level never takes more bytes, and never gains more.

part proofs/knapsack

import big { Integer, Nat }
import ../packets/layout { LayerSize, PacketCount, max_packets, stripe_width, symbol_size }
import ./problem { Problem, bytes_used, gain_of, gains_fall, is_plan, score_unit, score_of }

pub const max_width = 1 << 33

pub type Level = Int where 0 <= it <= max_packets
pub type Width = Int where 0 <= it <= max_width

pub type Knapsack { pub readonly problem: read Problem, thresholds: List<PacketCount> }
  claim 1 <= @thresholds.size <= max_packets
  claim every threshold in @thresholds { threshold <= @problem.packet_count }
  claim are_enough(@problem, @thresholds, @problem.packet_count + 1)

// A level for each item, with the bytes that they take and what they score.
pub data Packing { levels: List<Level>, bytes: Int, score: Integer }

pub fn Knapsack.new(problem: Problem) -> Knapsack {
  claim identical(result.problem, problem)

  var thresholds = List<PacketCount>(), next = 1
  while next <= problem.packet_count {
    // No threshold that has been passed over saves any bytes.
    invariant are_enough(problem, thresholds, next)

    threshold: PacketCount = next
    next = next_saving(problem, threshold)
    thresholds.push(threshold)
  }

  Knapsack { problem, thresholds }
}

// A threshold is only of use if it saves bytes. Returns the next that does, for any item, or else
// one more than the packet count.
fn next_saving(problem: Problem, threshold: PacketCount) -> Int {
  require threshold <= problem.packet_count

  claim threshold < result <= problem.packet_count + 1
  claim saves_nothing(problem, threshold, result)

  var next = problem.packet_count + 1
  for item in problem.items {
    if next == threshold + 1 { break }
    next = min(next, next_narrowing(item.size, threshold, problem.packet_count))
  }

  next
}

// Returns the lowest threshold that makes the stripe narrower, which may be beyond any packet
// count.
fn next_narrowing(size: LayerSize, threshold: PacketCount, packet_count: PacketCount) -> Int {
  claim result > threshold and keeps_width(size, packet_count, threshold, result)

  narrower = stripe_width(size, threshold, packet_count) - symbol_size(packet_count)
  next = if narrower > 0 { size.ceil_div(narrower) } else { max_packets + 1 }
  prove every higher: PacketCount {
    if threshold <= higher < next {
      stripe_width(size, higher, packet_count) == stripe_width(size, threshold, packet_count)
    }
  } by {
    width_stays(size, packet_count, threshold, higher)
  }

  next
}

pub fn Knapsack.size(self) -> Size { @problem.items.size }

// How many thresholds are worth trying.
pub fn Knapsack.threshold_count(self) -> Size { @thresholds.size }

// The level of an item that's left out, which comes after those of all the thresholds.
pub fn Knapsack.unsent_level(self) -> Level { @thresholds.size }

pub spec fn Knapsack.is_allowed(self, at: Int, level: Int) -> Bool {
  opaque

  claim if result {
    level < @unsent_level() or (level == @unsent_level() and at >= @problem.required)
  }

  if not (0 <= at < @size() and 0 <= level <= @thresholds.size) { return false }
  if level == @thresholds.size { return at >= @problem.required }
  @thresholds[level] <= @problem.items[at].limit
}

pub fn Knapsack.allows(self, at: Size, level: Level) -> Bool {
  require at < @size()

  claim result == @is_allowed(at, level)

  threshold =
    @thresholds.get(level) else return level == @unsent_level() and at >= @problem.required
  threshold <= @problem.items[at].limit
}

pub spec fn Knapsack.width_of(self, at: Int, level: Int) -> Int {
  opaque

  claim 0 <= result <= max_width

  if not (0 <= at < @size() and 0 <= level < @thresholds.size) { return 0 }
  item = @problem.items[at]
  Int(item.overhead) + stripe_width(item.size, @thresholds[level], @problem.packet_count)
}

pub fn Knapsack.width(self, at: Size, level: Level) -> Width {
  require at < @size()

  claim result == @width_of(at, level)

  threshold = @thresholds.get(level) else return 0
  item = @problem.items[at]
  Int(item.overhead) + stripe_width(item.size, threshold, @problem.packet_count)
}

pub spec fn Knapsack.gain_of(self, at: Int, level: Int) -> Int {
  opaque

  if not (0 <= at < @size() and 0 <= level < @thresholds.size) {
    return -@problem.sent_bonus.value()
  }

  gain_of(@problem, at, @thresholds[level])
}

// Taking the bonus from the items that are left out saves adding it to all the others.
pub fn Knapsack.gain(self, at: Size, level: Level) -> Integer {
  require at < @size()

  claim result.value() == @gain_of(at, level)

  threshold = @thresholds.get(level) else return @problem.sent_bonus.to_integer().neg()
  spare = Nat.from_u64(u64((@problem.packet_count - threshold) * score_unit))
  @problem.items[at].worth.mul(@problem.score_per_worth[threshold]).add(spare).to_integer()
}

// The bytes that the items before `end` take.
pub spec fn Knapsack.bytes_to(self, levels: [Level], end: Int) -> Int {
  claim 0 <= result <= max(end, 0) * max_width

  if not (0 < end <= levels.size) { return 0 }
  @bytes_to(levels, end - 1) + @width_of(end - 1, levels[end - 1])
}

pub fn Knapsack.bytes(self, levels: [Level]) -> Size {
  require levels.size == @size()

  claim result == @bytes_to(levels, @size())

  var bytes = 0
  for at, level in levels { bytes += @width(at, level) }

  bytes
}

// What the items before `end` score.
pub spec fn Knapsack.score_to(self, levels: [Level], end: Int) -> Int {
  if not (0 < end <= levels.size) { return 0 }
  @score_to(levels, end - 1) + @gain_of(end - 1, levels[end - 1])
}

pub fn Knapsack.score(self, levels: [Level]) -> Integer {
  require levels.size == @size()

  claim result.value() == @score_to(levels, @size())

  var score = Integer.from_int(0)
  for at, level in levels { score = score.add(@gain(at, level)) }

  score
}

// Whether the levels of some leading items are in order, and each is allowed.
pub spec fn Knapsack.are_allowed(self, levels: [Level]) -> Bool {
  every at in 0..levels.size {
    @is_allowed(at, levels[at]) and every earlier in 0..at { levels[earlier] <= levels[at] }
  }
}

pub spec fn Knapsack.fits(self, levels: [Level]) -> Bool {
  levels.size == @size() and @are_allowed(levels) and @bytes_to(levels, @size()) <= @problem.room
}

pub spec fn Knapsack.is_packing(self, packing: Packing) -> Bool {
  @fits(packing.levels) and packing.score.value() == @score_to(packing.levels, @size())
}

// Returns none unless the levels are in order, are allowed, and fit.
pub fn Knapsack.packing(self, take levels: List<Level>) -> Packing? {
  require levels.size == @size()

  claim if result is some(packing) { @is_packing(packing) }

  var lowest = 0
  for at, level in levels {
    invariant @are_allowed(levels[..at]) and every earlier in 0..at { levels[earlier] <= lowest }

    if level < lowest or not @allows(at, level) { return none }
    lowest = level
  }

  bytes = @bytes(levels)
  if bytes > @problem.room { return none }
  Packing { bytes, score: @score(levels), levels }
}

// Returns the thresholds of the items that are sent. The best packing gives the best plan.
pub fn Knapsack.thresholds_of(self, levels: [Level]) -> List<PacketCount> {
  claim if @fits(levels) {
    is_plan(@problem, result) and @score_of_plan(result) == @score_to(levels, @size())
  } by {
    levels_make_plan(self, levels, result)
  }

  var sent = List<PacketCount>()
  for at, level in levels {
    invariant sent.size == at and stands_for(self, levels, sent)

    sent.push(@thresholds.get(level) else break)
  }

  sent
}

// A plan's score, less every item's bonus.
pub spec fn Knapsack.score_of_plan(self, thresholds: [PacketCount]) -> Int {
  score_of(@problem, thresholds) - bonuses(@problem, @size())
}
