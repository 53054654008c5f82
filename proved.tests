test "a delivery that the proof covers really happens" {
  layers = [Layer { bytes: "ab", worth: 9.0 }, Layer { bytes: "cdefg", worth: 1.0 }]
  plan = layercast.plan(layers, 4, 36, [0.0, 1.0, 1.0, 0.0, 0.0])
  expect deliver(plan, layers, [3, 3]).progress() == :needs(1)
  expect deliver(plan, layers, [3, 3, 2]).layers.map(layer => layer.utf8_lossy()) == ["ab", "cdefg"]
}

test "a request is sent as it was asked for, or refused" {
  layers = [Layer { bytes: "abc", worth: 1.0 }]
  expect send(layers, 2, 27, [1.0, 1.0, 1.0]).map(packet => packet.size) == [27, 27]
  expect send(layers, 2, each(0..27), [1.0, 1.0, 1.0]) fails :needs_packet_size(27)
}

test "a cut-short delivery that the proofs cover really happens" {
  layers = [Layer { bytes: "abc", worth: 1.0 }, Layer { bytes: "defg", worth: 1.0 }]
  (plan, packets) = send_leading(layers, 2, 29, [1.0, 1.0, 1.0], 1)
  expect packets.map(packet => packet.size) == [29, 29]
  expect deliver(plan, layers, [1, 1, 0]).progress() == :cut_short(1)
}

test "a delivery within a limit that the proof covers really happens" {
  layers = [Layer { bytes: "ab", worth: 0.0, limit: 1 }, Layer { bytes: "cdefgh", worth: 1.0 }]
  (plan, receiver) = plan_and_deliver(layers, 4, 35, [0.0, 0.0, 0.0, 1.0, 1.0], each(none, 1), [3])
  expect plan.thresholds() == [1, 3]
  expect receiver.layers.map(layer => layer.utf8_lossy()) == ["ab"]
}
