// A faulty link for the model test, and a plain version of the rule for confirming counters.
import random { Rng }
import ./bit_writer { BitWriter }
import ./frame { Frame }
import ./tracker { WentBack }

pub const slots = 3
const frame_bits = 8 * (24 + 2 * slots)

// A frame that arrived intact, with the counter that it claimed.
pub data Heard { frame: Frame, bit: Int, has_wrong_counter: Bool = false }

// `follows_doubt` says that an intact frame since the last one used was never confirmed.
pub data Used { heard: Heard, follows_doubt: Bool }

// Returns the stream, and the intact frames in it, when nothing goes wrong.
pub fn deliver(frames: [Frame]) -> (List<u8>, List<Heard>) {
  heard = List.filled_by(frames.size, i => Heard { frame: frames[i], bit: i * frame_bits })
  (frames.flat_map(one => one.encode()), heard)
}

// The same, with faults.
pub fn damage(frames: [Frame], edit rng: Rng) -> (List<u8>, List<Heard>) {
  var link = BitWriter.new(), begun = List<Heard>(), bit = 0, outage = 0, error = 0
  near_chance = if rng.chance(0.5) { 0.08 } else { 0.0 }
  for original in frames {
    if outage == 0 and rng.chance(0.1) { outage = 1 + rng.below(12) }
    if outage > 0 {
      outage -= 1
      continue
    }

    copies = if rng.chance(0.07) { 2 + rng.below(2) } else { 1 }
    for _ in 0..copies {
      // A counter may be wrong by anything, or by a little. A small error sometimes lasts.
      if error == 0 or rng.chance(0.9) {
        error = if rng.chance(near_chance) { rng.below(7) - 3 } else { 0 }
      }

      counter: Int = if rng.chance(0.05) {
        rng.below(1 << 48)
      } else {
        max(original.counter + error, 0)
      }

      frame = Frame { ..original, counter }
      begun.push(Heard { frame, bit, has_wrong_counter: counter != original.counter })
      bit += send(frame, edit rng, edit link)
    }
  }

  begun.dedup()  // A copy that lost all of its bits begins where its repeat does.
  stream = link.finish()
  heard = begun.filter(one => is_intact(one, stream))
  (stream, heard)
}

// Returns how many bits arrive. The frame may be cut short, be followed by noise or have a bit
// flipped.
fn send(frame: Frame, edit rng: Rng, edit link: BitWriter) -> Int {
  size = match rng.below(40) {
    0..=3 => rng.below(frame_bits)
    4 | 5 => frame_bits - 1 - rng.below(3)
    6 | 7 => frame_bits + 1 + rng.below(7)
    8..=11 => frame_bits + rng.below(2 * frame_bits)
    else => frame_bits
  }

  var bytes = frame.encode()
  if rng.chance(0.02) { bytes[rng.below(frame_bits / 8)] ^= u8(1) << rng.below(8) }
  while 8 * bytes.size < size { bytes.push(u8.wrap(rng.next())) }
  link.put_bits(bytes, size)
  size
}

// What follows a frame that was cut short may happen to complete it.
fn is_intact(one: Heard, stream: [u8]) -> Bool {
  if one.bit + frame_bits > 8 * stream.size { return false }
  for i, byte in one.frame.encode() {
    at = one.bit / 8 + i
    pair = 256 * Int(stream[at]) + (stream.get(at + 1) else 0)
    if u8.wrap(pair >> (8 - one.bit % 8)) != byte { return false }
  }

  true
}

fn is_in_step(earlier: Heard?, later: Heard?) -> Bool {
  (some(a), some(b)) = (earlier, later) else return false
  error = b.bit - a.bit - (b.frame.counter - a.frame.counter) * frame_bits
  -frame_bits <= 2 * error < frame_bits
}

// Returns each part's frames, and where each later part began. A part is a recording of its own,
// which opens with the first of the two frames that ended the one before.
pub fn parts_of(heard: [Heard]) -> (List<List<Used>>, List<WentBack>) {
  var parts = List<List<Used>>(), restarts = List<WentBack>()
  loop {
    start = restarts.last()?.bit else 0
    (used, restart) = used_frames(heard.filter(one => one.bit >= start))
    parts.push(used)
    back = restart else return (parts, restarts)
    restarts.push(back)
  }
}

// A frame is used if it's in step with the last one used, or with an intact frame next to it, and
// isn't a repeat. The next frame doesn't count if it's also in step with the last one used, since
// those two then disagree about this one. Two old counters in step with each other end the part.
fn used_frames(heard: [Heard]) -> (List<Used>, WentBack?) {
  var used = List<Used>(), latest_at = -1
  for i, one in heard {
    latest: Heard? = copy heard.get(latest_at)
    previous: Heard? = copy heard.get(i - 1)
    next: Heard? = copy heard.get(i + 1)
    follows_latest = is_in_step(latest, one)
    follows_previous = is_in_step(previous, one) and not follows_latest
    if latest is some(other) and one.frame.counter <= other.frame.counter {
      if not follows_previous { continue }
      first = heard[i - 1]
      return (used, WentBack { from: other.frame.counter, to: first.frame.counter, bit: first.bit })
    }

    if follows_latest
        or follows_previous
        or (is_in_step(one, next) and not is_in_step(latest, next)) {
      // A repeat that vouches for this frame isn't used, but its counter is in no doubt.
      doubted = i - latest_at - 1 - if follows_previous { 1 } else { 0 }
      used.push(Used { heard: one, follows_doubt: doubted > 0 })
      latest_at = i
    }
  }

  (used, none)
}
