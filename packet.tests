import codec

fn sample_header() -> Header {
  stripes = [Stripe { size: 2, threshold: 1 }, Stripe { size: 5, threshold: 3 }]
  Header { id: 0x0102_0304_0506_0708, layout: Layout.of(4, 36, stripes) else panic("it fits") }
}

fn sample() -> List<u8> {
  var bytes = start(sample_header(), 3)
  bytes.extend("abcd")
  finish(edit bytes, 36)
  bytes
}

// The sample with one byte replaced, and a checksum to match.
fn forged(at: Int, byte: u8) -> List<u8> {
  var bytes = copy sample()[..32]
  bytes[at] = byte
  finish(edit bytes, 36)
  bytes
}

test "a packet's bytes are as the format says" {
  header = "01" + "0102030405060708" + "0004" + "0002" + "000000020001" + "000000050003"
  expect codec.hex(sample()) == header + "0003" + "6162636400" + "c293ed6a"
}

test "a packet reads back" {
  bytes = sample()
  packet = parse(bytes)
  expect packet.header == sample_header() and packet.index == 3 and packet.payload == "abcd\0".bytes
}

test "a packet with a flipped bit, or with bytes cut off or added, is damaged" {
  for at in 0..36 {
    expect parse(sample()[..at]) fails :damaged
    expect parse(sample() + List.filled(at + 1, u8(0))) fails :damaged
    for bit in 0..8 {
      var bytes = sample()
      bytes[at] ^= u8(1) << bit
      expect parse(bytes) fails :damaged
    }
  }
}

test "no other format is read as this one" {
  for byte in 0..256 {
    if byte != 1 { expect parse(forged(0, u8(byte))) fails :unknown_format }
  }
}

test "an impossible header is refused, even with the right checksum" {
  expect parse(forged(0, 2)) fails :unknown_format
  expect parse(forged(10, 0)) fails :damaged     // There are no packets.
  expect parse(forged(11, 0xff)) fails :damaged  // There are more layers than bytes.
  expect parse(forged(16, 4)) fails :damaged     // The stripes are a byte too wide.
  expect parse(forged(16, 3)) succeeds
  expect parse(forged(18, 0)) fails :damaged  // A threshold is 0.
  expect parse(forged(18, 4)) fails :damaged  // The thresholds are out of order.
  expect parse(forged(24, 5)) fails :damaged  // A threshold is above the packet count.
  expect parse(forged(26, 4)) fails :damaged  // The index is past the last packet.
}
