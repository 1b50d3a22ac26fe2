// One frame, and its bytes. Numbers are big-endian.
//
//   4 bytes   the sync pattern, 1A CF FC 1D
//   6 bytes   the frame counter
//  10 bytes   the latest announcement: its serial (2), frame (6), old map (1) and new map (1)
//   2 each    the slots
//   4 bytes   the CRC-32 of all of the above
import crc
import ./clock { Counter, SlotCount }

must not panic

pub const sync_pattern: u32 = 0x1acf_fc1d

const header_size = 20
pub const crc_size = 4

pub type MapId = u8

// Says that the map changes at frame `at`. Every frame repeats the latest one, both before and
// after that change, so any frame says which map it uses. `serial` goes up by one for each change.
pub data Announcement { serial: u16, at: Counter, from: MapId, to: MapId }

pub fn Announcement.map_at(self, counter: Int) -> MapId {
  if counter < @at { @from } else { @to }
}

pub data Frame { counter: Counter, announcement: Announcement, words: List<u16> }

pub fn Frame.map_id(self) -> MapId { @announcement.map_at(@counter) }

pub fn size_in_bytes(slots: SlotCount) -> Int { header_size + 2 * slots + crc_size }

pub fn Frame.encode(self) -> List<u8> {
  var bytes = List<u8>()
  bytes.put_be32(sync_pattern)
  put_counter(edit bytes, @counter)
  bytes.put_be16(@announcement.serial)
  put_counter(edit bytes, @announcement.at)
  bytes.extend([@announcement.from, @announcement.to])
  for word in @words { bytes.put_be16(word) }
  bytes.put_be32(crc.crc32(0, bytes))
  bytes
}

// Returns none if the checksum is wrong.
pub fn decode(bytes: [u8], slots: SlotCount) -> Frame? {
  require bytes.size == size_in_bytes(slots)

  claim never panics

  spec end = 20 + 2 * slots
  claim (result is not none) == (crc.crc32(0, bytes[..end]) == big_endian(bytes[end..]))
  claim if result is some(frame) {
    frame.counter == big_endian(bytes[4..10])
      and frame.announcement.serial == big_endian(bytes[10..12])
      and frame.announcement.at == big_endian(bytes[12..18])
      and (frame.announcement.from, frame.announcement.to) == (bytes[18], bytes[19])
      and frame.words.size == slots
      and every slot, word in frame.words {
        word == 256 * bytes[20 + 2 * slot] + bytes[21 + 2 * slot]
      }
  }

  crc_at = bytes.size - crc_size
  if crc.crc32(0, bytes[..crc_at]) != bytes.load_be32(crc_at) { return none }

  Frame {
    counter: load_counter(bytes[4..10]),
    announcement: Announcement {
      serial: bytes.load_be16(10),
      at: load_counter(bytes[12..18]),
      from: bytes[18],
      to: bytes[19],
    },
    words: List.filled_by(slots, slot => bytes.load_be16(header_size + 2 * slot)),
  }
}

fn put_counter(edit bytes: List<u8>, counter: Counter) {
  bytes.extend(u64(counter).be_bytes()[2..])
}

fn load_counter(bytes: [u8]) -> Counter {
  require bytes.size == 6

  (Int(bytes.load_be16(0)) << 32) + bytes.load_be32(2)
}
