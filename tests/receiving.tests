import codec
import layercast { Layer, Progress, Receiver, independent_loss, message_id, plan, plan_leading }
import random
import ./helpers/messages { Message, message_of, random_message }

// What the spec says a receiver has, after `count` different packets.
fn expect_state(receiver: Receiver, message: Message, count: Int) {
  restored = message.thresholds.count(threshold => threshold <= count)
  expect receiver.packets_received() == count and receiver.layers == message.layers[..restored]

  progress: Progress = if count == 0 {
    :no_packets
  } else if restored == message.layers.size {
    :complete
  } else if restored == message.thresholds.size {
    :cut_short(message.layers.size - restored)
  } else {
    :needs(message.thresholds[restored] - count)
  }

  expect receiver.progress() == progress
  if count > 0 {
    expect receiver.layers_sent() == message.thresholds.size
    expect receiver.layers_left_out() == message.layers.size - message.thresholds.size
  }
}

fn expect_delivery(message: Message, order: [Int]) {
  var receiver = Receiver()
  expect_state(receiver, message, 0)
  for count, index in order {
    receiver.add(message.packets[index])
    expect_state(receiver, message, count + 1)
  }
}

fn shuffled(seed: u64, count: Int) -> List<Int> {
  var rng = random.new(seed), order = List.filled_by(count, index => index)
  rng.shuffle(edit order)
  order
}

test "every set of 8 packets restores just the layers whose thresholds it reaches" {
  message = random_message(1, [3, 20, 0, 33, 50], 8, 24)
  expect message.thresholds == [1, 3, 3, 5, 8]
  for set in 0..256 {
    expect_delivery(message, shuffled(u64(set), 8).filter(index => (set >> index) & 1 == 1))
  }
}

test "any layers are restored, from packets in any order" (seed: u64) {
  var rng = random.new(seed)
  count = 1 + rng.below(24)
  sizes: List<Size> = List.filled_by(rng.below(6), _ => rng.below(200))
  room = sizes.sum(size => size.ceil_div(count)) + rng.below(60)
  expect_delivery(random_message(seed, sizes, count, room), shuffled(seed, count))
}

test "layers are restored on either side of 256 packets" {
  count = each(255, 256, 257, 600)
  message = random_message(2, [9, 301, 1_499], count, 21)
  expect_delivery(message, shuffled(3, count))
  expect_delivery(message, List.filled_by(count, at => count - 1 - at))
}

test "a cut-short message is restored too, whatever repeats and damage come between" (seed: u64) {
  var rng = random.new(seed), receiver = Receiver()
  count = 1 + rng.below(12) + 250 * rng.below(2)
  sizes = List.filled_by(rng.below(5), _ => rng.below(8 * count)) + [80 * count]
  contents = sizes.map(size => List.filled_by(size, _ => u8(rng.below(256))))
  layers = contents.map(bytes => Layer { bytes, worth: rng.float() })
  size = 21 + rng.below(60)
  found = plan_leading(layers, count, size, independent_loss(count, rng.float()), 0)
  packets = found.encode(layers)
  expect packets.map(packet => packet.size) == List.filled(count, size)

  message = Message { layers: contents, thresholds: found.thresholds(), packets }
  for earlier, index in shuffled(seed, count) {
    var damaged = copy message.packets[index]
    damaged[rng.below(size)] ^= u8(1) << rng.below(8)
    expect receiver.add(damaged) fails :damaged
    receiver.add(message.packets[index])
    receiver.add(message.packets[index])
    expect_state(receiver, message, earlier + 1)
  }
}

test "a message with no layers is complete after one packet" {
  expect_delivery(message_of([], 2, 0), [1, 0])
}

test "a repeated, damaged or foreign packet changes nothing" {
  message = random_message(4, [5, 30, 60], 6, 25)
  others = [
    random_message(5, [5, 30, 60], 6, 25),
    random_message(4, [5, 30, 60], 7, 25),
    random_message(4, [5, 30, 60], 6, 26),
  ]

  var receiver = Receiver()
  expect receiver.add("") fails :damaged
  expect_state(receiver, message, 0)
  for count, index in shuffled(6, 6) {
    var damaged = copy message.packets[index]
    damaged[40] ^= 1
    expect receiver.add(damaged) fails :damaged
    receiver.add(message.packets[index])
    receiver.add(message.packets[index])
    for other in others {
      for packet in other.packets { expect receiver.add(packet) fails :other_message }
    }

    expect_state(receiver, message, count + 1)
  }
}

test "a message's packets share an id, which depends on the data and the plan" {
  messages = [
    random_message(4, [5, 30], 6, 25),
    random_message(5, [5, 30], 6, 25),
    random_message(4, [6, 29], 6, 25),
    random_message(4, [5, 30], 7, 25),
    random_message(4, [5, 30], 6, 26),
  ]

  ids = messages.map(message => message.packets.map(packet => message_id(packet)))
  expect ids.all(each_id => Set.of(each_id).size == 1)
  expect Set.of(ids.map(each_id => each_id[0])).size == messages.size
  expect message_id("not a packet") fails :damaged
}

test "a message that differs in any one byte is another message" {
  message = random_message(4, [5, 30, 9], 6, 25)
  var receiver = Receiver()
  receiver.add(message.packets[5])
  for layer, contents in message.layers {
    for at in 0..contents.size {
      var changed = copy message.layers
      changed[layer][at] ^= 1
      expect receiver.add(message_of(changed, 6, 25).packets[0]) fails :other_message
    }
  }
}

test "the last byte of a large message is part of its id too" {
  sizes: List<Size> = each(List.filled(1, 1_100_000), List.filled(300, 1))
  message = random_message(4, sizes, 1, sizes.sum())
  var changed = copy message.layers
  changed[sizes.size - 1][sizes[0] - 1] ^= 1
  other = message_of(changed, 1, sizes.sum())
  expect message_id(other.packets[0]) != message_id(message.packets[0])
}

test "whoever supplies one layer of a message can't pass it off as another message" {
  // These bytes were worked out to cancel the first layers' difference in XXH64.
  chosen = codec.from_hex("0000000000000000000000000000000000803c5729f03b7f0ba4a23c31937d09")
    else panic("it's hex")
  first = message_of([copy "Ann: $100.".bytes, List.filled(32, u8(0))], 2, 21)
  second = message_of([copy "Bob: $999.".bytes, chosen], 2, 21)

  var receiver = Receiver()
  receiver.add(first.packets[0])
  receiver.add(second.packets[1]) catch :other_message {}
  expect receiver.layers.first().map(layer => layer.utf8_lossy()) is none
  receiver.add(first.packets[1])
  expect_state(receiver, first, 2)
}

test "a message that's sent again completes the first copy" {
  message = random_message(4, [5, 30, 60], 6, 25)
  again = message_of(message.layers, 6, 25)
  mixed = Message { ..message, packets: message.packets[..3] + again.packets[3..] }
  expect_delivery(mixed, [0, 5, 1, 4, 2, 3])
}

// A message of one layer, which any 2 of its 4 packets restore.
fn gate_packets(text: Str) -> List<List<u8>> {
  layers = [Layer { bytes: text, worth: 1.0 }]
  found = plan(layers, 4, 30, List.filled(5, 1.0))
  expect found.thresholds() == [2]
  found.encode(layers)
}

test "a stray packet claims a receiver, unless each id has its own" {
  (open, shut) = (gate_packets("Gate open"), gate_packets("Gate shut"))
  var only = Receiver()
  only.add(shut[3])
  expect only.add(open[0]) fails :other_message
  expect only.add(open[2]) fails :other_message
  only.add(shut[1])
  expect only.layers == [copy "Gate shut".bytes]

  var receivers = Map<u64, Receiver>()
  for packet in [shut[3], open[0], open[2], shut[1]] {
    receivers.get_or_insert(message_id(packet), Receiver()).add(packet)
  }

  expect receivers.all((_, receiver) => receiver.progress() == :complete)
  expect receivers.map((_, receiver) => receiver.layers[0].utf8_lossy())
    == ["Gate shut", "Gate open"]
}

test "the same content is the same message, whatever was sent between" {
  messages = ["Gate open", "Gate shut", "Gate open"].map(text => gate_packets(text))
  expect messages.map(packets => message_id(packets[0]).hex(16))
    == ["35f97ce48ccbbcb2", "429a799b40df99f0", "35f97ce48ccbbcb2"]
  expect messages[0] == messages[2]
}
