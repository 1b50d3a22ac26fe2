import ./bit_writer { BitWriter }
import ./frame { Announcement }

const frame_bits = 8 * frame.size_in_bytes(2)

// Its two words look like a sync pattern.
fn encoded(counter: Int) -> List<u8> {
  announcement = Announcement { serial: 0, at: 0, from: 1, to: 1 }
  Frame { counter, announcement, words: [0x1acf, 0xfc1d] }.encode()
}

// Returns each frame's counter and first bit.
fn found_in(stream: [u8], chunk_size: Int) -> List<(Int, Int)> {
  var framer = Framer.new(2), found = List<(Int, Int)>()
  for chunk in stream.chunks(chunk_size) {
    framer.push(chunk)
    while framer.next_arrival() is some(arrival) {
      found.push((arrival.frame.counter, arrival.bit))
    }

    expect 8 * framer.window.size <= frame_bits
  }

  expect framer.bits_pushed() == 8 * stream.size
  expect framer.stray_bits() == List.filled_by(8 * stream.size, bit => bit).count(bit => {
    not found.any(((_, first)) => first <= bit < first + frame_bits)
  })

  found
}

test "every frame is found amid noise, however the input is cut up" (
  noises: List<List<Bool>>,
  chunk: u8,
) {
  var writer = BitWriter.new(), expected = List<(Int, Int)>(), bit = 0
  for counter, noise in noises {
    for is_set in noise { writer.put_bit(is_set) }
    writer.put_bytes(encoded(counter))
    expected.push((counter, bit + noise.size))
    bit += noise.size + frame_bits
  }

  expect found_in(writer.finish(), Int(chunk) + 1) == expected
}

test "a frame that's cut short doesn't hide the next one" {
  for kept in 0..frame_bits - 16 {
    var writer = BitWriter.new()
    writer.put_bits(encoded(1), kept)
    writer.put_bytes(encoded(2))
    expect found_in(writer.finish(), 5) == [(2, kept)]
  }
}

test "there are no frames in noise" (noise: List<u8>) { expect found_in(noise, 7).is_empty() }

test "a frame that's completed by the next one's first bits doesn't hide it" {
  // This checksum ends as a sync pattern begins, so the frame reads as whole without those bits.
  lost = each(1..=10)
  var counter = 0
  while encoded(counter).load_be32(24) % (u32(1) << lost) != sync_pattern >> (32 - lost) {
    counter += 1
  }

  var writer = BitWriter.new()
  writer.put_bits(encoded(counter), frame_bits - lost)
  writer.put_bytes(encoded(counter + 1))
  expect found_in(writer.finish(), each(1, 100)) == [(counter, 0), (counter + 1, frame_bits - lost)]
}
