// Why the parser finds each field where the writer put it.

part of packet

spec fn number_at(bytes: [u8], at: Int, size: Int) -> Int {
  if 0 <= at <= at + size <= bytes.size { big_endian(bytes[at..at + size]) } else { -1 }
}

spec fn has_stripe(bytes: [u8], at: Int, stripe: Stripe) -> Bool {
  number_at(bytes, 6 * at, 4) == stripe.size and number_at(bytes, 6 * at + 4, 2) == stripe.threshold
}

spec fn has_stripes(bytes: [u8], stripes: [Stripe]) -> Bool {
  6 * stripes.size <= bytes.size and every at, stripe in stripes { has_stripe(bytes, at, stripe) }
}

spec fn has_fields(fields: [u8], written: Written) -> Bool {
  layout = written.header.layout
  index_at = 12 + 6 * layout.stripes.size
  payload_at = index_at + if layout.left_out == 0 { 2 } else { 4 }
  payload_at <= fields.size
    and number_at(fields, 0, 8) == written.header.id
    and number_at(fields, 8, 2) == layout.packet_count
    and number_at(fields, 10, 2) == layout.stripes.size
    and has_stripes(fields[12..], layout.stripes)
    and number_at(fields, index_at, 2) == written.index
    and (layout.left_out == 0 or number_at(fields, index_at + 2, 2) == layout.left_out)
    and fields[payload_at..] == written.payload
}

spec fn is_framed(bytes: [u8], written: Written) -> Bool {
  end = bytes.size - 4
  bytes.size == written.header.layout.packet_size
    and end > 0
    and bytes[0] == format_of(written.header.layout)
    and bytes.be32(end) == crc.crc32c_of(0, bytes[..end])
    and has_fields(bytes[..end][1..], written)
}

proof fn number_reads_back(bytes: [u8], at: Int, size: Int, number: Int) {
  require 0 <= at, 0 <= size, at + size <= bytes.size, 0 <= number < pow256(size)
  require bytes[at..at + size] == big_endian_bytes(number, size)

  claim number_at(bytes, at, size) == number
}

proof fn stripes_read_back(bytes: [u8], stripes: [Stripe]) {
  require 6 * stripes.size <= bytes.size, bytes[..6 * stripes.size] == stripes_bytes(stripes)

  claim has_stripes(bytes, stripes)

  last = stripes.size - 1
  if last >= 0 { stripes_read_back(bytes, stripes[..last]) }
}

proof fn fields_read_back(fields: [u8], written: Written) {
  require fields == fields_bytes(written.header, written.index) + written.payload

  claim has_fields(fields, written)

  layout = written.header.layout
  stripes_read_back(fields[12..], layout.stripes)
}

proof fn written_is_framed(bytes: [u8], written: Written) {
  require bytes == bytes_of(written.header, written.index, written.payload)

  claim is_framed(bytes, written)

  end = bytes.size - 4
  prove bytes[..end] == header_bytes(written.header, written.index) + written.payload
  number_reads_back(bytes, end, 4, crc.crc32c_of(0, bytes[..end]))
  fields_read_back(bytes[..end][1..], written)
}
