import codec

fn sample_header(left_out: LayerCount = 0) -> Header {
  stripes = [Stripe { size: 2, threshold: 1 }, Stripe { size: 5, threshold: 3 }]
  size = if left_out == 0 { 36 } else { 38 }
  layout = Layout.of(4, size, stripes, left_out) else panic("it fits")
  Header { id: 0x0102_0304_0506_0708, layout }
}

fn sample(left_out: LayerCount = 0) -> List<u8> {
  header = sample_header(left_out)
  var bytes = start(header, 3)
  bytes.extend("abcd")
  finish(edit bytes, header.layout.packet_size)
  bytes
}

// The sample with one byte replaced, and a checksum to match.
fn forged(at: Int, byte: u8, left_out: LayerCount = 0) -> List<u8> {
  real = sample(left_out)
  var bytes = copy real[..real.size - 4]
  bytes[at] = byte
  finish(edit bytes, real.size)
  bytes
}

test "a packet's bytes are as the format says" {
  header = "01" + "0102030405060708" + "0004" + "0002" + "000000020001" + "000000050003"
  expect codec.hex(sample()) == header + "0003" + "6162636400" + "c293ed6a"
}

test "a cut-short message's packet has format 2, and the number left out after its index" {
  header = "02" + "0102030405060708" + "0004" + "0002" + "000000020001" + "000000050003"
  expect codec.hex(sample(0x0109)[..34]) == header + "0003" + "0109" + "6162636400"
}

test "a packet reads back" {
  left_out = each(0, 1, 65_533)
  bytes = sample(left_out)
  packet = parse(bytes)
  expect packet.header == sample_header(left_out)
    and packet.index == 3
    and packet.payload == "abcd\0".bytes
}

test "a packet with a flipped bit, or with bytes cut off or added, is damaged" {
  real = sample(each(0, 1))
  for at in 0..real.size {
    expect parse(real[..at]) fails :damaged
    expect parse(real + List.filled(at + 1, u8(0))) fails :damaged
    for bit in 0..8 {
      var bytes = copy real
      bytes[at] ^= u8(1) << bit
      expect parse(bytes) fails :damaged
    }
  }
}

test "no other format is read as one of these" {
  left_out = each(0, 1)
  for byte in 0..256 {
    if byte != 1 and byte != 2 {
      expect parse(forged(0, u8(byte), left_out)) fails :unknown_format
    }
  }
}

test "an impossible header is refused, even with the right checksum" {
  expect parse(forged(0, 3)) fails :unknown_format
  expect parse(forged(0, 2)) fails :damaged      // There's no room for the number left out.
  expect parse(forged(10, 0)) fails :damaged     // There are no packets.
  expect parse(forged(11, 0xff)) fails :damaged  // There are more layers than bytes.
  expect parse(forged(16, 4)) fails :damaged     // The stripes are a byte too wide.
  expect parse(forged(16, 3)) succeeds
  expect parse(forged(18, 0)) fails :damaged  // A threshold is 0.
  expect parse(forged(18, 4)) fails :damaged  // The thresholds are out of order.
  expect parse(forged(24, 5)) fails :damaged  // A threshold is above the packet count.
  expect parse(forged(26, 4)) fails :damaged  // The index is past the last packet.
}

test "an impossible cut-short header is refused too" {
  expect parse(forged(28, 0, 1)) fails :damaged          // Nothing is left out.
  expect parse(forged(28, 0xfe, 0xff00)) fails :damaged  // There are 65,536 layers in all.
  expect parse(forged(28, 0xfd, 0xff00)) succeeds
  expect parse(forged(16, 4, 1)) fails :damaged  // The stripes are a byte too wide.
  expect parse(forged(16, 3, 1)) succeeds
}
