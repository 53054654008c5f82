// Collects the packets of one message, and restores each layer as soon as it can.

import ./packet { Header, PacketError }
import ./striping { Arrival, Message, are_arrivals }

pub type Progress =
  | no_packets      // The thresholds are unknown until a packet arrives.
  | needs(Int)      // Any so many more packets will unlock the next layer.
  | complete        // Every layer that the sender offered has been restored.
  | cut_short(Int)  // Every layer that was sent has been restored, but so many were left out.

pub type Receiver {
  header: Header?,
  seen: Set<u16>,
  arrivals: List<Arrival>,  // These are only kept while there's a layer left to restore.
  pub readonly layers: List<List<u8>>,  // The leading layers, as far as they've been restored.
}
  // A layer has been restored exactly if as many different packets as its threshold have arrived.
  claim if @header is some(header) {
    @layers.size <= header.layout.stripes.size and every at, stripe in header.layout.stripes {
      (at < @layers.size) == (stripe.threshold <= @seen.size)
    }
  } else {
    @layers.size == 0 and @seen.size == 0 and @arrivals.size == 0
  }
  // Until the last layer is restored, each packet that has been taken is kept, once.
  claim every arrival in @arrivals { @seen.has(arrival.index) }
  claim if @header is some(header) {
    are_arrivals(@arrivals, header.layout)
      and (@arrivals.size == @seen.size or @layers.size == header.layout.stripes.size)
  }
  claim @arrivals.size <= @seen.size
  claim (@header is none) == (@seen.size == 0)

// Whether all that the receiver has is from this message, so that its layers are the ones sent.
pub spec fn follows(receiver: Receiver, message: Message) -> Bool {
  (receiver.header is none or receiver.header == message.header)
    and receiver.layers.is_prefix_of(message.layers)
    and message.has_arrivals(receiver.arrivals)
}

pub spec fn has_taken(receiver: Receiver, index: u16) -> Bool { receiver.seen.has(index) }

pub fn Receiver.new() -> Receiver {
  claim every message: Message { follows(result, message) }

  Receiver { header: none, seen: Set(), arrivals: [], layers: [] }
}

// Takes a packet, in any order. The first good one decides which message this receiver is for. A
// repeat is ignored, and a packet that's refused changes nothing.
pub fn Receiver.add(edit self, bytes: [u8]) fails PacketError {
  // No bytes cause a panic, whatever came before them. Each recursion has at most 16 levels.
  claim never panics except ["deep recursion"]
  claim terminates

  // Each packet of the message is taken, and the layers that it unlocks are the ones sent.
  claim every message: Message {
    every index: u16 {
      if follows(old self, message) and message.has_packet(index, bytes) {
        succeeds and follows(self, message) and packet.parse(bytes).index == index
      }
    }
  }

  // A packet is refused if it's damaged, or its header isn't that of the packets before it.
  claim succeeds
    == (packet.parse(bytes) returns parsed
      and (old @header is none or old @header == parsed.header))

  claim if fails { identical(self, old self) }
  claim if succeeds {
    index = packet.parse(bytes).index
    @seen.has(index)
      and if (old @seen).has(index) {
        identical(self, old self)
      } else {
        @seen.size == old @seen.size + 1
      }
  }

  claim (old @layers).is_prefix_of(@layers)
  claim if old @header is not none { @header == old @header }

  arrived = packet.parse(bytes)
  prove every message: Message {
    every index: u16 {
      if message.has_packet(index, bytes) {
        arrived.header == message.header
          and arrived.index == index
          and message.has_payload(index, arrived.payload, message.layers.size)
      }
    }
  }

  if @header is some(header) and header != arrived.header { fail :other_message }
  if @seen.has(arrived.index) { return }

  proof pigeonhole_in_range(@seen.keys(), index => Int(index), 0, 65_536)
  if @header is none { @header = arrived.header }
  @seen.add(arrived.index)
  @arrivals.push(Arrival { index: arrived.index, payload: arrived.payload })

  layout = arrived.header.layout
  while layout.stripes.get(@layers.size) is some(next) and next.threshold <= @seen.size {
    decreases layout.stripes.size - @layers.size
    invariant every at in 0..@layers.size { layout.stripes[at].threshold <= @seen.size }
    invariant @layers.size >= old @layers.size
    invariant every message: Message {
      if follows(old self, message)
          and message.header == arrived.header
          and message.has_arrivals(@arrivals) {
        @layers.is_prefix_of(message.layers)
      }
    }

    @layers.push(striping.decode(layout, @layers.size, @arrivals))
  }

  if @layers.size == layout.stripes.size { @arrivals.clear() }
}

// The number of different packets that have been taken.
pub fn Receiver.packets_received(self) -> Size { @seen.size }

// How many layers the message has in its packets. That's unknown until one has been taken.
pub fn Receiver.layers_sent(self) -> Size? { @header?.layout.stripes.size }

// How many more layers the sender offered, and didn't send. That's unknown until then too.
pub fn Receiver.layers_left_out(self) -> Size? { @header?.layout.left_out }

pub fn Receiver.progress(self) -> Progress {
  claim (result is :no_packets) == (@header is none)
  claim if @header is some(header) {
    (result is :complete) == (@layers.size == header.layout.stripes.size + header.layout.left_out)
  }

  claim if result is :cut_short(left_out) and @header is some(header) {
    @layers.size == header.layout.stripes.size and left_out == header.layout.left_out
  }

  claim if result is :needs(more) and @header is some(header) {
    more > 0 and @seen.size + more == header.layout.stripes[@layers.size].threshold
  }

  header = @header else return :no_packets
  if header.layout.stripes.get(@layers.size) is some(next) {
    return :needs(next.threshold - @seen.size)
  }

  if header.layout.left_out == 0 { :complete } else { :cut_short(header.layout.left_out) }
}
