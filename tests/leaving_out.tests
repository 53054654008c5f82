import layercast { Layer, Receiver, independent_loss, message_id, plan, plan_leading }
import ./helpers/samples { data, halves, layers_of, long_report, picture }

fn receiver_of(packets: [List<u8>]) -> Receiver {
  var receiver = Receiver()
  for packet in packets { receiver.add(packet) }
  receiver
}

test "details that would sink the summary are left out, and the receiver says so" {
  layers = long_report()
  found = plan_leading(layers, 8, 48, halves, 1)
  expect found.thresholds() == [1] and found.layers_left_out() == 1
  expect found.expected_worth == 9.9609375 and found.layer_chances == [0.99609375, 0.0]

  receiver = receiver_of([found.encode(layers)[each(0..8)]])
  expect receiver.layers == [copy data[..16]] and receiver.progress() == :cut_short(1)
}

test "required layers are sent whatever they cost, in the same packets as by `plan`" {
  layers = long_report()
  found = plan_leading(layers, 8, 48, halves, 2)
  whole = plan(layers, 8, 48, halves)
  expect found.thresholds() == [8, 8] and found.layer_chances == [0.00390625, 0.00390625]
  expect found.layers_left_out() == 0 and whole.layers_left_out() == 0
  expect found.encode(layers) == whole.encode(layers)

  receiver = receiver_of(found.encode(layers))
  expect receiver.progress() == :complete
  expect receiver.layers_sent() == 2 and receiver.layers_left_out() == 0
}

test "a layer that's left out takes no room" {
  (size, threshold) = each((43, 1), (42, 2), (29, 8))
  expect plan_leading(long_report(), 8, size, halves, 1).thresholds() == [threshold]
}

test "a refusal gives the size that the required layers need" {
  expect plan_leading(long_report(), 8, 20, halves, 0) fails :needs_packet_size(21)
  expect plan_leading(long_report(), 8, 28, halves, 1) fails :needs_packet_size(29)
  expect plan_leading(long_report(), 8, 28, halves, 2) fails :needs_packet_size(48)
}

test "a bad request is refused as one, even for a layer that wouldn't be sent" {
  size = each(0, 28, 48)
  required = each(-1, 3, Int.min_value(), Int.max_value())
  expect plan_leading(long_report(), 8, size, halves, required) fails :bad_required_count
  expect plan_leading(layers_of([(16, 1.0), (999, -1.0)]), 8, size, halves, 1) fails :bad_worth(1)
}

test "the limit on layers counts those that are left out" {
  layers = layers_of(List.filled(65_536, (1, 1.0)))
  expect plan_leading(layers, 8, 21, halves, 0) fails :too_many_layers
  packets = plan_leading(layers[1..], 8, 21, halves, 0).encode(layers[1..])
  expect receiver_of(packets).progress() == :cut_short(65_535)
}

test "every layer may be left out" {
  found = plan_leading(long_report(), 8, 21, halves, 0)
  expect found.thresholds() == [] and found.expected_worth == 0.0
  packets = found.encode(long_report())
  expect packets.map(packet => packet.size) == List.filled(8, 21)

  receiver = receiver_of([packets[each(0..8)]])
  expect receiver.progress() == :cut_short(2)
  expect receiver.layers_sent() == 0 and receiver.layers_left_out() == 2
}

test "a message with no layers isn't cut short" {
  expect receiver_of(plan_leading([], 8, 19, halves, 0).encode([])[..1]).progress() == :complete
}

test "more layers win an exact tie, but not a near one" {
  layers = layers_of([(8, 1.0), (8, 0.0)])
  expect plan_leading(layers, 4, 35, [0.0, 0.0, 0.0, 0.0, 1.0], 0).thresholds() == [4, 4]

  (of_three, of_four) = each((1.0, 1_000.0), (5e-324, 1e308))
  found = plan_leading(layers, 4, 35, [0.0, 0.0, 0.0, of_three, of_four], 0)
  expect found.thresholds() == [1] and found.layers_left_out() == 1
}

test "a layer that only costs is sent if a later one makes up for it" {
  even = List.filled(5, 1.0)
  found = plan_leading(layers_of([(16, 2.0), (32, 0.0), (8, 9.0), (100, 1.0)]), 4, 53, even, 1)
  expect found.thresholds() == [4, 4, 4] and found.expected_worth == 2.2
  expect found.layer_chances == [0.2, 0.2, 0.2, 0.0]

  cheaper = layers_of([(16, 2.0), (32, 0.0), (8, 1.0), (100, 1.0)])
  expect plan_leading(cheaper, 4, 53, even, 1).thresholds() == [1]
  expect plan_leading(cheaper, 4, 53, even, 2).thresholds() == [2, 3]
}

test "a picture keeps three of its five layers at 70% loss" {
  layers = picture()
  found = plan_leading(layers, 64, 1_200, independent_loss(64, 0.7), 1)
  expect found.thresholds() == [10, 12, 13] and found.expected_worth.to_fixed(3) == "87.122"

  packets = found.encode(layers).reversed()
  first = receiver_of(packets[..1])
  expect first.layers_sent() == 3 and first.layers_left_out() == 2 and first.progress() == :needs(9)
  nearly = receiver_of(packets[..12])
  expect nearly.layers.size == 2 and nearly.progress() == :needs(1)
  done = receiver_of(packets[..each(13, 64)])
  expect done.layers == layers[..3].map(layer => copy layer.bytes)
  expect done.progress() == :cut_short(2)
}

test "it keeps four at 50% loss" {
  found = plan_leading(picture(), 64, 1_200, independent_loss(64, 0.5), 1)
  expect found.thresholds() == [21, 24, 25, 28] and found.expected_worth.to_fixed(3) == "94.067"
}

test "`encode` checks the sizes of the layers that are left out, and ignores their bytes" {
  layers = long_report()
  found = plan_leading(layers, 8, 48, halves, 1)
  expect found.encode([layers[0], Layer { bytes: data[7..127], worth: 1.0 }])
    == found.encode(layers)
  expect found.encode(layers[..1]) fails layercast.WrongSizes {}
  expect found.encode(layers_of([(16, 10.0), (119, 1.0)])) fails layercast.WrongSizes {}
  expect found.encode(layers + layers_of([(0, 1.0)])) fails layercast.WrongSizes {}
}

// The report's summary in 8 packets of 48 bytes.
fn summary_packets(left_out: Int) -> List<List<u8>> {
  layers = layers_of([(16, 10.0)] + List.filled(left_out, (120, 1.0)))
  found = plan_leading(layers, 8, 48, halves, 1)
  expect found.thresholds() == [1]
  found.encode(layers)
}

test "messages that leave out different numbers of layers are different messages" {
  (first, second) = (each(0..3), each(0..3))
  if first == second { return }

  ours = summary_packets(first)
  var receiver = receiver_of(ours[..1])
  for packet in summary_packets(second) {
    expect message_id(packet) != message_id(ours[0])
    expect receiver.add(packet) fails :other_message
  }
}

// These ids were worked out with Python's hashlib.
test "the hash for a cut-short message's id ends with the number left out" {
  (left_out, id) = each((1, "c10a78a9f1fdfe46"), (2, "843012524e9056b9"))
  expect message_id(summary_packets(left_out)[0]).hex(16) == id
}

test "the numbers of layers are unknown until a good packet arrives" {
  var receiver = Receiver()
  expect receiver.add(summary_packets(1)[0][1..]) fails :damaged
  expect receiver.layers_sent() is none and receiver.layers_left_out() is none
}

test "55 of 1,000 layers are sent, where they can't all fit" {
  layers = layers_of(List.filled_by(1_000, at => (1_000, F64(1_000 - at))))
  even = List.filled(129, 1.0)
  expect plan(layers, 128, 1_400, even) fails :needs_packet_size(_)

  found = plan_leading(layers, 128, 1_400, even, 1)
  expect found.thresholds().size == 55 and found.layers_left_out() == 945
  expect found.expected_worth == 4_081_723.0 / 129.0
}
