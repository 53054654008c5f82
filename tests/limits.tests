import layercast { Layer, OverLimit, Receiver, independent_loss, plan, plan_leading }
import ./helpers/samples { data, halves, long_report, picture, short_report }

test "a limit is kept at a cost in worth, and the plan tells the true worth and chances" {
  free = plan(short_report(none, none), 8, 56, halves)
  expect free.thresholds() == [2, 4] and free.expected_worth == 10.28515625

  layers = short_report(1, none)
  found = plan(layers, 8, 56, halves)
  expect found.thresholds() == [1, 7] and found.expected_worth == 9.99609375
  expect found.layer_chances == [0.99609375, 0.03515625]

  var receiver = Receiver()
  receiver.add(found.encode(layers)[each(0..8)])
  expect receiver.layers == [copy data[..16]] and receiver.progress() == :needs(6)
}

test "limits that the best plan keeps anyway don't change its packets" {
  (first, second) = each((2, 6), (8, 100), (65_536, Int.max_value()))
  free = short_report(none, none)
  layers = short_report(first, second)
  found = plan(layers, 8, 56, halves)
  expect found.thresholds() == [2, 4]
  expect found.encode(layers) == plan(free, 8, 56, halves).encode(free)
}

test "`encode` refuses a limit that its plan breaks, and tells of the first" {
  found = plan(short_report(none, none), 8, 56, halves)
  expect found.encode(short_report(each(1, 0, -1), each(none, 3))) fails OverLimit { at: 0 }
  expect found.encode(short_report(2, 3)) fails OverLimit { at: 1 }
  problem = OverLimit { at: 1 }
  expect "{problem}" == "the plan needs more packets for layer 1 than its limit allows"
}

test "limits that a plan keeps don't change what `encode` returns" {
  (first, second) = each((2, 4), (8, 100))
  found = plan(short_report(none, none), 8, 56, halves)
  expect found.encode(short_report(first, second)) == found.encode(short_report(none, none))
}

test "`encode` reports wrong sizes before a broken limit" {
  var layers = short_report(1, none)
  layers[1].bytes = data[..54]
  expect plan(short_report(none, none), 8, 56, halves).encode(layers) fails layercast.WrongSizes {}
}

test "`encode` ignores the limit of a layer that's left out, even one below 1" {
  free = long_report()
  found = plan_leading(free, 8, 48, halves, 1)
  expect found.thresholds() == [1] and found.layers_left_out() == 1

  limited = [Layer { ..free[0], limit: 1 }, Layer { ..free[1], limit: each(1, 0) }]
  expect found.encode(limited) == found.encode(free)
}

test "a limit that changes the thresholds gives the packets of any plan that has those" {
  limited = short_report(1, none)
  bent = [Layer { bytes: data[..16], worth: 1e9 }, Layer { bytes: data[..55], worth: 1.0 }]
  expect plan(limited, 8, 56, halves).encode(limited) == plan(bent, 8, 56, halves).encode(bent)
}

test "a later layer's limit can raise an earlier layer's threshold" {
  expect plan(short_report(none, none), 8, 48, halves).thresholds() == [2, 7]
  found = plan(short_report(3, 6), 8, 48, halves)
  expect found.thresholds() == [3, 5] and found.expected_worth == 8.91796875
}

test "a refusal gives the smallest size at which the limits can be kept" {
  expect plan(short_report(2, 6), 8, 48, halves) fails :needs_packet_size(49)
  expect plan(short_report(2, 6), 8, 49, halves).thresholds() == [2, 6]
  expect plan(short_report(1, none), 8, 48, halves) fails :needs_packet_size(54)
  expect plan(short_report(1, none), 8, 54, halves).thresholds() == [1, 8]
}

test "a limit holds the earlier layers down too, but only if its layer is sent" {
  layers = short_report(none, 1)
  expect plan(layers, 8, 101, halves) fails :needs_packet_size(102)
  expect plan_leading(layers, 8, 102, halves, 1).thresholds() == [1, 1]
  expect plan_leading(layers, 8, 101, halves, 1).thresholds() == [1]
  expect plan_leading(layers, 8, 29, halves, 1).thresholds() == [8]
}

test "so does the limit of an empty layer" {
  layers = [Layer { bytes: data[..16], worth: 1.0 }, Layer { bytes: "", worth: 1.0, limit: 1 }]
  even = List.filled(9, 1.0)
  expect plan(layers, 8, 47, even).thresholds() == [1, 1]
  expect plan(layers, 8, 46, even) fails :needs_packet_size(47)

  found = plan_leading(layers, 8, 46, even, 1)
  expect found.thresholds() == [1] and found.layers_left_out() == 1
}

test "above 256 packets, a limit needs room for an even number of bytes" {
  layers = [Layer { bytes: data[..500], worth: 1.0, limit: 100 }]
  expect plan(layers, 256, 30, List.filled(257, 1.0)).thresholds() == [100]
  expect plan(layers, 257, 30, List.filled(258, 1.0)) fails :needs_packet_size(31)
  expect plan(layers, 257, 31, List.filled(258, 1.0)).thresholds() == [84]
}

test "a limit doesn't make a layer required" {
  found = plan_leading(short_report(2, 6), 8, 48, halves, 1)
  expect found.thresholds() == [1] and found.layers_left_out() == 1

  expect plan_leading(short_report(1, none), 8, 42, halves, 1) fails :needs_packet_size(43)
  empty = plan_leading(short_report(1, none), 8, 42, halves, 0)
  expect empty.thresholds() == [] and empty.layers_left_out() == 2
}

test "a limit below 1 is a bad request, even if its layer wouldn't be sent or nothing fits" {
  layers = short_report(none, each(0, -1, Int.min_value()))
  size = each(56, 20)
  expect plan(layers, 8, size, halves) fails :bad_limit(1)
  expect plan_leading(layers, 8, size, halves, each(0..=2)) fails :bad_limit(1)
}

test "the refusal tells of the first bad limit" {
  expect plan(short_report(0, 0), 8, 56, halves) fails :bad_limit(0)
  problem: layercast.PlanError = :bad_limit(1)
  expect "{problem}" == "the limit of layer 1 is less than 1 packet"
}

test "ties are settled among the plans that keep the limits" {
  chances = [0.0, 0.0, 0.0, 0.0, 1.0]
  var layers: List<Layer> = [
    Layer { bytes: data[..12], worth: 1.0 },
    Layer { bytes: data[..24], worth: 5.0 },
  ]
  free = plan(layers, 4, 43, chances)
  expect free.thresholds() == [3, 3] and free.expected_worth == 6.0

  layers[0].limit = 2
  found = plan(layers, 4, 43, chances)
  expect found.thresholds() == [2, 4] and found.expected_worth == 6.0
}

test "a picture's preview can be read from any 16 of its 64 packets" {
  chances = independent_loss(64, 0.1)
  expect plan(picture(none), 64, 1_200, chances).thresholds() == [48, 49, 51, 51, 54]

  layers = picture(16)
  found = plan(layers, 64, 1_200, chances)
  expect found.thresholds() == [16, 49, 50, 51, 64] and found.expected_worth.to_fixed(3) == "95.945"

  packets = found.encode(layers)
  for first in 0..64 {
    for stride in [1, 3, 4] {
      var receiver = Receiver()
      for step in 0..16 { receiver.add(packets[(first + step * stride) % 64]) }
      expect receiver.layers == [copy data[..2_000]]
    }
  }
}

test "a limit of 8 on the preview takes larger packets, or leaves out the last layer" {
  chances = independent_loss(64, 0.1)
  expect plan(picture(8), 64, 1_200, chances) fails :needs_packet_size(1_206)
  found = plan_leading(picture(8), 64, 1_200, chances, 1)
  expect found.thresholds()[0] <= 8 and found.layers_left_out() == 1
}
