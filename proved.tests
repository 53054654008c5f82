test "a delivery that the proof covers really happens" {
  layers = [Layer { bytes: "ab", worth: 9.0 }, Layer { bytes: "cdefg", worth: 1.0 }]
  plan = layercast.plan(layers, 4, 36, [0.0, 1.0, 1.0, 0.0, 0.0])
  expect deliver(plan, layers, [3, 3]).progress() == :needs(1)
  expect deliver(plan, layers, [3, 3, 2]).layers.map(layer => layer.utf8_lossy()) == ["ab", "cdefg"]
}
