// Collects the packets of one message, and restores each layer as soon as it can.

import ./packet { Header, PacketError }
import ./striping { Arrival }

pub type Progress =
  | no_packets  // The thresholds are unknown until a packet arrives.
  | needs(Int)  // Any so many more packets will unlock the next layer.
  | complete

pub type Receiver {
  header: Header?,
  seen: Set<u16>,
  arrivals: List<Arrival>,  // These are only kept while there's a layer left to restore.
  pub readonly layers: List<List<u8>>,  // The leading layers, as far as they've been restored.
}
  // A layer has been restored exactly if as many different packets as its threshold have arrived.
  claim if @header is some(header) {
    @layers.size <= header.layout.stripes.size and every at, stripe in header.layout.stripes {
      (at < @layers.size) == (stripe.threshold <= @seen.size)
    }
  } else {
    @layers.size == 0 and @seen.size == 0
  }

pub fn Receiver.new() -> Receiver {
  Receiver { header: none, seen: Set(), arrivals: [], layers: [] }
}

// Takes a packet, in any order. The first good one decides which message this receiver is for. A
// repeat is ignored, and a packet that's refused changes nothing.
pub fn Receiver.add(edit self, bytes: [u8]) fails PacketError {
  claim if fails { identical(self, old self) }
  claim if succeeds {
    index = packet.parse(bytes).index
    @seen.has(index)
      and if (old @seen).has(index) {
        identical(self, old self)
      } else {
        @seen.size == old @seen.size + 1
      }
  }

  claim (old @layers).is_prefix_of(@layers)
  claim if old @header is not none { @header == old @header }

  arrived = packet.parse(bytes)
  if @header is some(header) and header != arrived.header { fail :other_message }
  if @seen.has(arrived.index) { return }

  if @header is none { @header = arrived.header }
  @seen.add(arrived.index)
  @arrivals.push(Arrival { index: arrived.index, payload: arrived.payload })

  layout = arrived.header.layout
  while layout.stripes.get(@layers.size) is some(next) and next.threshold <= @seen.size {
    decreases layout.stripes.size - @layers.size
    invariant every at in 0..@layers.size { layout.stripes[at].threshold <= @seen.size }

    @layers.push(striping.decode(layout, @layers.size, @arrivals))
  }

  if @layers.size == layout.stripes.size { @arrivals.clear() }
}

// The number of different packets that have been taken.
pub fn Receiver.packets_received(self) -> Size { @seen.size }

pub fn Receiver.progress(self) -> Progress {
  claim (result is :no_packets) == (@header is none)
  claim if @header is some(header) {
    (result is :complete) == (@layers.size == header.layout.stripes.size)
  }

  claim if result is :needs(more) and @header is some(header) {
    more > 0 and @seen.size + more == header.layout.stripes[@layers.size].threshold
  }

  header = @header else return :no_packets
  next = header.layout.stripes.get(@layers.size) else return :complete
  :needs(next.threshold - @seen.size)
}
