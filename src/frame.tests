import codec

test "the format, worked by hand" {
  frame = Frame {
    counter: 0x0102_0304_0506,
    announcement: Announcement { serial: 9, at: 0x0a0b_0c0d_0e0f, from: 1, to: 2 },
    words: [0x1234, 0xfffe],
  }

  // The checksum comes from zlib.
  fields = ["1acffc1d", "010203040506", "0009", "0a0b0c0d0e0f", "0102", "1234fffe", "3add9884"]
  expect codec.hex(frame.encode()) == fields.join("")
}

test "decoding undoes encoding" (counter: Counter, announcement: Announcement, words: [u16; 3]) {
  frame = Frame { counter, announcement, words: copy words[..] }
  expect decode(frame.encode(), 3) == frame
}

test "any flipped bit is noticed" (counter: Counter, announcement: Announcement, word: u16) {
  for bit in 0..8 * size_in_bytes(1) {
    var bytes = Frame { counter, announcement, words: [word] }.encode()
    bytes[bit / 8] ^= u8(1) << (bit % 8)
    expect decode(bytes, 1) is none
  }
}
