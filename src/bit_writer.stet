// Packs bits into bytes, highest first.

type BitCount = Int where 0 <= it < 8

pub type BitWriter {
  bytes: List<u8> = [],
  partial: u8 = 0,  // The byte that's being filled, from its top.
  partial_bits: BitCount = 0,
}

pub fn BitWriter.new() -> BitWriter { BitWriter {} }

pub fn BitWriter.put_bit(edit self, is_set: Bool) {
  if is_set { @partial |= u8(0x80) >> @partial_bits }
  @partial_bits = (@partial_bits + 1) % 8
  if @partial_bits == 0 { @bytes.push(replace(edit @partial, 0)) }
}

// Writes the first `count` bits of `source`.
pub fn BitWriter.put_bits(edit self, source: [u8], count: Size) {
  require count <= 8 * source.size

  for byte in source[..count / 8] {
    [high, low] = (u16(byte) << (8 - @partial_bits)).be_bytes()
    @bytes.push(@partial | high)
    @partial = low
  }

  for bit in 0..count % 8 { @put_bit(source[count / 8] & (u8(0x80) >> bit) != 0) }
}

pub fn BitWriter.put_bytes(edit self, source: [u8]) { @put_bits(source, 8 * source.size) }

// Removes and returns the bytes that are complete.
pub fn BitWriter.take_bytes(edit self) -> List<u8> { @bytes.take() }

// Returns what's left, padded with zeros to a whole byte.
pub fn BitWriter.finish(take self) -> List<u8> {
  if @partial_bits > 0 { @bytes.push(@partial) }
  @bytes
}

test "bytes can begin at any bit" {
  var writer = BitWriter.new()
  writer.put_bits([0b1011_1111], 3)
  writer.put_bytes([0xff, 0x01])
  expect writer.finish() == [0b101_11111, 0b111_00000, 0b001_00000]
}
