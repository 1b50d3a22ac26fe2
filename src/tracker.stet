// Decides when a frame's counter can be believed.
//
// A checksum only shows that a frame arrived as it was sent, and a transmitter's counter can
// glitch. But the stream has a fixed cycle, so the distance between two frames says how far apart
// their counters should be. A counter is confirmed when another frame agrees with it in that way.
//
// Two frames that agree on counters that have gone by come from a restart or a replay. The stream
// can't tell which, so they begin a new part, which is a recording of its own.
import ./clock { Counter, SlotCount }
import ./frame { Frame }
import ./framer { Arrival }

const max_parts = 100
const long_stretch_frames = 100

// A counter, and the bit of the stream at which its frame began.
type Sighting { counter: Counter, bit: Size }

// Only this module can make one, and the splitter takes nothing else.
pub type Confirmed {
  pub readonly frame: Frame,
  pub readonly part: Size,  // From 0.
  // Whether an intact frame was discarded, for its counter, since the last confirmed one.
  pub readonly follows_doubt: Bool,
}

// The frame that begins at `bit` has the counter `to`, and the last confirmed one had `from`.
pub data WentBack { from: Counter, to: Counter, bit: Size }

// The bits `from..to` of the stream, which are outside every part and so have no known time. `to`
// can be a little before `from`, since a frame can begin inside the checksum of the one before.
pub data Stretch { from: Int, to: Int }

pub type Tracker {
  slots: SlotCount,
  latest: Sighting? = none,  // The last frame that was confirmed.
  waiting: Arrival? = none,  // A frame that didn't agree with it. This is the only one that's held.
  has_discarded: Bool = false,
  pub readonly restarts: List<WentBack> = [],  // Where each part after the first began.
  stretches: List<Stretch> = [],               // The one before each part.
}
  claim @restarts.size + 1 <= 100

pub fn Tracker.new(slots: SlotCount) -> Tracker { Tracker { slots } }

// Returns the frames that this arrival confirms, in order: none, itself, or the waiting one too.
pub fn Tracker.admit(edit self, take arrival: Arrival) -> List<Confirmed> {
  spec before = old self
  spec new = old arrival
  spec follows_latest =
    before.latest is some(other) and is_in_step(other, sighting_of(new), before.slots)
  spec follows_waiting =
    before.waiting is some(other) and is_in_step(sighting_of(other), sighting_of(new), before.slots)
  spec confirms_waiting = follows_waiting and not follows_latest
  spec goes_back = confirms_waiting and not before.is_new(new.frame.counter)

  // This frame is let through exactly when another vouches for its counter.
  claim if succeeds { (result.size > 0) == (follows_latest or follows_waiting) }
  claim if succeeds and result.last() is some(last) { last.frame == new.frame }

  // The waiting frame is let through exactly when this one vouches for it alone, unless it's a
  // lone repeat.
  claim if succeeds {
    (result.size > 1)
      == (goes_back
        or (confirms_waiting
          and before.waiting is some(held)
          and before.is_new(held.frame.counter)))
  }

  claim if succeeds and result.size > 1 {
    result.size == 2 and follows_waiting and before.waiting?.frame == result[0].frame
  }

  // A frame that isn't let through takes the place of the one that was waiting.
  claim if succeeds {
    @waiting == if result.size == 0 { some(new) } else { none }
  }

  // If a frame leaves unconfirmed, the next that's let through says so, and no other does.
  spec has_doubt = before.has_discarded or (before.waiting is not none and not confirms_waiting)
  claim if succeeds {
    every i, one in result { one.follows_doubt == (i == 0 and has_doubt) }
  }

  claim if succeeds { @has_discarded == (result.size == 0 and has_doubt) }

  // Within a part, no frame is used twice or out of order.
  claim if succeeds and @restarts.size == before.restarts.size and before.latest is some(other) {
    every one in result { one.frame.counter > other.counter }
  }

  claim if succeeds and result.size > 1 { result[0].frame.counter < result[1].frame.counter }
  claim @latest == if succeeds and result.size > 0 { some(sighting_of(new)) } else { before.latest }
  claim @slots == before.slots

  // A part begins exactly when two frames agree on a counter that has gone by, and it has them
  // both.
  claim if not goes_back { @restarts == before.restarts }
  claim if succeeds and goes_back and before.latest is some(last) and before.waiting is some(held) {
    @restarts
      == before.restarts + [WentBack { from: last.counter, to: held.frame.counter, bit: held.bit }]
  }

  claim if succeeds {
    every one in result { one.part == @restarts.size }
  }

  // A part's first frame ends a stretch, which began with the stream or where the last part ended.
  claim if succeeds {
    if (goes_back or (before.latest is none and result.size > 0)) and before.waiting is some(held) {
      @stretches == before.stretches + [before.stretch_to(held.bit)]
    } else {
      @stretches == before.stretches
    }
  }

  // It fails exactly where a 101st part would begin.
  claim fails == (goes_back and before.restarts.size + 1 == 100)
  claim if fails { self == before }

  seen = sighting_of(arrival)
  var confirmed = List<Confirmed>()
  if @latest is some(latest) and agree(latest, seen, @slots) {
    @discard_waiting()
  } else if @waiting is some(waiting) and agree(sighting_of(waiting), seen, @slots) {
    if @latest is some(latest) and seen.counter <= latest.counter {
      restart = WentBack { from: latest.counter, to: waiting.frame.counter, bit: waiting.bit }
      if @restarts.size + 1 == max_parts { fail restart }

      @restarts.push(restart)
      @stretches.push(@stretch_to(waiting.bit))
      @latest = none
    } else if @latest is none {
      @stretches.push(@stretch_to(waiting.bit))
    }

    // A frame that was sent twice can confirm the next, but isn't used again.
    is_repeat = @latest is some(latest) and waiting.frame.counter <= latest.counter
    if not is_repeat { confirmed.push(@confirm(waiting)) }
    @waiting = none
  } else {
    @discard_waiting()
    @waiting = arrival
    return confirmed
  }

  confirmed.push(@confirm(arrival))
  confirmed
}

// The stretches to report, in order, if the recording ends at the bit `end`.
pub fn Tracker.long_stretches(self, end: Size) -> List<Stretch> {
  claim every stretch: Stretch {
    result.has(stretch)
      == (@latest is not none
        and (@stretches.has(stretch) or stretch == @stretch_to(end))
        and stretch.to - stretch.from >= 100 * (192 + 16 * @slots))
  }

  if @latest is none { return [] }

  limit = long_stretch_frames * 8 * frame.size_in_bytes(@slots)
  (@stretches + [@stretch_to(end)]).filter(stretch => stretch.to - stretch.from >= limit)
}

fn Tracker.stretch_to(self, bit: Size) -> Stretch {
  claim result.to == bit
  claim result.from == if @latest is some(last) { last.bit + 192 + 16 * @slots } else { 0 }

  latest = @latest else return Stretch { from: 0, to: bit }
  Stretch { from: latest.bit + 8 * frame.size_in_bytes(@slots), to: bit }
}

fn Tracker.discard_waiting(edit self) {
  if @waiting.take() is not none { @has_discarded = true }
}

fn Tracker.confirm(edit self, take arrival: Arrival) -> Confirmed {
  @latest = sighting_of(arrival)
  Confirmed {
    frame: arrival.frame,
    part: @restarts.size,
    follows_doubt: replace(edit @has_discarded, false),
  }
}

fn sighting_of(arrival: Arrival) -> Sighting {
  claim result.counter == arrival.frame.counter and result.bit == arrival.bit

  Sighting { counter: arrival.frame.counter, bit: arrival.bit }
}

// The distance is rounded to whole frames, so a slip of a few bits raises no doubt.
fn agree(earlier: Sighting, later: Sighting, slots: SlotCount) -> Bool {
  claim result == is_in_step(earlier, later, slots)

  frame_bits = 8 * frame.size_in_bytes(slots)
  frames_apart = (later.bit - earlier.bit + frame_bits / 2) / frame_bits
  frames_apart > 0 and later.counter - earlier.counter == frames_apart
}

// The later frame is within half a frame of where its counter says that it should be.
spec fn is_in_step(earlier: Sighting, later: Sighting, slots: Int) -> Bool {
  half_frame = 96 + 8 * slots
  expected = earlier.bit + (later.counter - earlier.counter) * 2 * half_frame
  later.counter > earlier.counter and expected - half_frame <= later.bit < expected + half_frame
}

spec fn Tracker.is_new(self, counter: Int) -> Bool {
  if @latest is some(latest) { counter > latest.counter } else { true }
}

// One wrong counter can't be confirmed without a second fault. If two frames are where their true
// counters put them, the counters that they claim agree just when both are off by the same amount.
pub proof fn agreeing_counters_are_equally_wrong(
  earlier: Arrival,
  later: Arrival,
  true_earlier: Counter,
  true_later: Counter,
  slots: SlotCount,
) {
  require is_in_step(
    Sighting { counter: true_earlier, bit: earlier.bit },
    Sighting { counter: true_later, bit: later.bit },
    slots,
  )

  claim agree(sighting_of(earlier), sighting_of(later), slots)
    == (earlier.frame.counter - true_earlier == later.frame.counter - true_later)
}
