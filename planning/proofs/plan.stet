// Why thresholds that fit the caller's packets always make a layout.

part of plan

proof fn shares_are_stripes(
  stripes: [Stripe],
  thresholds: [PacketCount],
  layers: [Layer],
  count: PacketCount,
) {
  require stripes.size == thresholds.size, stripes.size <= layers.size
  require every at, stripe in stripes {
    stripe.size == layers[at].bytes.size and stripe.threshold == thresholds[at]
  }

  claim total_width(stripes, count) == shares_size(thresholds, layers, count)

  last = stripes.size - 1
  if last >= 0 {
    shares_are_stripes(stripes[..last], thresholds[..last], layers, count)
  }
}
