// The stream's clock. Time comes from a frame's counter alone, and never from how many frames have
// arrived, so a lost frame can't move a later sample.

must not panic

pub const counter_limit = 1 << 48
pub const max_slots = 1024  // As in IRIG 106, the standard for this kind of telemetry.

// A slot then still lasts over a nanosecond, so no two times are equal.
pub const max_rate = 500_000

const nanos_per_second = 1_000_000_000

// A frame's number. It has 48 bits, so that no outage is long enough for it to wrap unnoticed.
pub type Counter = Int where 0 <= it < counter_limit

// A slot's number, counting from the first slot of frame 0.
pub type Tick = Int where 0 <= it <= counter_limit * max_slots

pub type SlotCount = Int where 1 <= it <= max_slots
pub type Rate = Int where 1 <= it <= max_rate

// What never changes in a stream: the frames in a second, and the slots in a frame.
pub data Timing { rate: Rate, slots: SlotCount }

// A time since frame 0 began.
pub data Time { seconds: Int, nanos: Nanos }
pub type Nanos = Int where 0 <= it < nanos_per_second

// The slots are spread evenly over their frame's period.
pub fn Timing.time_of(self, tick: Tick) -> Time {
  // It's the exact time rounded down to a nanosecond, so no error builds up in a long recording.
  claim result.seconds * 1_000_000_000 + result.nanos == tick * 1_000_000_000 / (@rate * @slots)

  per_second = @rate * @slots
  Time { seconds: tick / per_second, nanos: tick % per_second * nanos_per_second / per_second }
}

expect Timing { rate: 50, slots: 4 }.time_of(201) == Time { seconds: 1, nanos: 5_000_000 }

expect Timing { rate: 3, slots: 1 }.time_of(counter_limit - 2)
  == Time { seconds: 93_824_992_236_884, nanos: 666_666_666 }
