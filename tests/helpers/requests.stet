// Requests for tests of planning. This isn't a .tests file, since a script in test/ uses it too.

import layercast { Layer, Plan }

// A request that gives just the sizes of its layers, whose bytes are all zeros.
pub data SizedRequest {
  sizes: List<Int>,
  worths: List<F64>,
  limits: Map<Int, Int> = Map(),  // By the layer's position, for those that have one.
  chances: List<F64>,
  packet_size: Int,
  // If there's a number, it's planned by `plan_leading`, and else by `plan`.
  required: Int? = none,
}

pub fn SizedRequest.packet_count(self) -> Int { @chances.size - 1 }

pub fn SizedRequest.plan(self) -> Plan {
  zeros = @zeros()
  layers = @layers(zeros)
  if @required is some(required) {
    layercast.plan_leading(layers, @packet_count(), @packet_size, @chances, required)
  } else {
    layercast.plan(layers, @packet_count(), @packet_size, @chances)
  }
}

pub fn SizedRequest.packets(self) -> List<List<u8>> {
  zeros = @zeros()
  @plan().encode(@layers(zeros))
}

// Returns the request for just so many of the layers, with the same room for their stripes.
pub fn SizedRequest.only(self, sent: Int) -> SizedRequest {
  packet_size = if sent < @sizes.size { @packet_size - 2 } else { @packet_size }
  SizedRequest { ..self, sizes: copy @sizes[..sent], packet_size, required: sent }
}

// Returns the request with worths of 1, 1/2, 1/3 and so on.
pub fn SizedRequest.with_falling_worths(self) -> SizedRequest {
  SizedRequest { ..self, worths: List.filled_by(@sizes.size, at => 1.0 / F64(at + 1)) }
}

fn SizedRequest.zeros(self) -> List<u8> { List.filled(@sizes.max() else 0, u8(0)) }

fn SizedRequest.layers(self, zeros: [u8]) -> List<Layer> {
  List.filled_by(@sizes.size, at => Layer {
    bytes: zeros[..@sizes[at]],
    worth: @worths[at],
    limit: @limits.get(at),
  })
}
