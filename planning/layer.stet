// One part of a message, as the sender offers it.

// `worth` is what this layer adds to the ones before it, in any unit. The bytes are borrowed.
// `limit` is the most packets that the layer may need, if it's sent.
pub data Layer { bytes: [u8], worth: F64, limit: Int? = none }
