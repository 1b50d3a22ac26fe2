// Finds the intact frames in a bit stream. Bits come highest first, and a frame can begin at any of
// them, since the link may gain or lose a few.
import ./clock { SlotCount }
import ./frame { Frame, sync_pattern }

// Wherever in a byte a sync pattern begins, it covers all of the next byte, which can then have
// only eight values. So the search passes over most noise a byte at a time.
const can_be_second_byte: [Bool; 256] = second_bytes()

fn second_bytes() -> [Bool; 256] {
  var is_possible = [false; 256]
  for offset in 0..8 { is_possible[u8.wrap(sync_pattern >> (16 + offset))] = true }
  is_possible
}

// A frame whose checksum is right, and the bit of the stream at which it began.
pub data Arrival { frame: Frame, bit: Size }

pub type Framer {
  slots: SlotCount,
  window: List<u8> = [],
  cursor: Size = 0,  // The bit of the window at which the search goes on.
  bits_before_window: Size = 0,
  last_end: Size = 0,     // The bit of the stream just after the last intact frame.
  framed_bits: Size = 0,  // How many of the stream's bits were in an intact frame.
}

pub fn Framer.new(slots: SlotCount) -> Framer { Framer { slots } }

// Adds the stream's next bytes. Then call `next_arrival` until it returns none.
pub fn Framer.push(edit self, bytes: [u8]) { @window.extend(bytes) }

pub fn Framer.bits_pushed(self) -> Int { @bits_before_window + 8 * @window.size }

pub fn Framer.stray_bits(self) -> Int { @bits_pushed() - @framed_bits }

pub fn Framer.next_arrival(edit self) -> Arrival? {
  // While it waits for more input, it holds no more than one frame's bytes.
  claim if result is none { @window.size <= frame.size_in_bytes(@slots) }

  frame_bits = 8 * frame.size_in_bytes(@slots)
  while @cursor + frame_bits <= 8 * @window.size {
    if not can_be_second_byte[@window[@cursor / 8 + 1]] {
      @cursor += 8 - @cursor % 8
      continue
    }

    if has_sync_at(@window, @cursor) and frame_at(@window, @cursor, @slots) is some(found) {
      bit = @bits_before_window + @cursor
      @framed_bits += bit + frame_bits - max(bit, @last_end)
      @last_end = bit + frame_bits

      // A frame that lost its last few bits reads as whole if the next one begins with the same
      // bits. So the next can begin inside this one's checksum.
      @cursor += frame_bits - 8 * frame.crc_size
      return Arrival { frame: found, bit }
    }

    // A damaged frame may be short, so the next one can begin anywhere inside it.
    @cursor += 1
  }

  searched = @cursor / 8
  @window.remove_range(0, searched)
  @bits_before_window += 8 * searched
  @cursor %= 8
  none
}

fn has_sync_at(bytes: [u8], bit: Size) -> Bool {
  (bytes.load_be64(bit / 8) <<% (bit % 8)) >> 32 == u64(sync_pattern)
}

fn frame_at(bytes: [u8], bit: Size, slots: SlotCount) -> Frame? {
  size = frame.size_in_bytes(slots)
  rest = bytes[bit / 8..]
  if bit % 8 == 0 { return frame.decode(rest[..size], slots) }

  shift = 8 - bit % 8
  frame.decode(List.filled_by(size, i => u8.wrap(rest.load_be16(i) >> shift)), slots)
}
