// The layers and chances that several files of tests send.

import layercast { Layer }

pub const data: List<u8> = List.filled_by(30_000, at => u8.wrap(at * at / 7))

// The chances for 8 packets that are each lost half the time.
pub const halves: List<F64> = [1.0, 8.0, 28.0, 56.0, 70.0, 56.0, 28.0, 8.0, 1.0]

// Each shape is a size and a worth.
pub fn layers_of(shapes: [(Int, F64)]) -> List<Layer> {
  shapes.map(((size, worth)) => Layer { bytes: data[..size], worth })
}

// A summary, and details that leave it some room in 8 packets of 48 bytes.
pub fn short_report(summary_limit: Int?, details_limit: Int?) -> List<Layer> {
  var layers = layers_of([(16, 10.0), (55, 1.0)])
  layers[0].limit = summary_limit
  layers[1].limit = details_limit
  layers
}

// The same summary, and details that only just fit beside it in those packets.
pub fn long_report() -> List<Layer> { layers_of([(16, 10.0), (120, 1.0)]) }

pub fn picture(preview_limit: Int? = none) -> List<Layer> {
  var layers =
    layers_of([(2_000, 50.0), (4_000, 25.0), (8_000, 13.0), (16_000, 8.0), (30_000, 4.0)])
  layers[0].limit = preview_limit
  layers
}
