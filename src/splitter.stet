// Turns a stream's bytes into samples and gaps, and follows its changes of map.
import ./actions { SensorId }
import ./channels { Channels, Gap, Output, Reason }
import ./clock { Tick }
import ./frame { Announcement, MapId }
import ./framer { Framer }
import ./slot_map { SlotMap }
import ./tracker { Confirmed, Tracker }

// Counts of frames.
pub data Totals {
  intact: Size = 0,
  confirmed: Size = 0,
  missing: Size = 0,  // Between the first confirmed frame and the last.
}

// Where the last confirmed frame left off.
type Progress { next_counter: Int, announcement: Announcement }

pub type Splitter {
  slot_map: SlotMap,
  framer: Framer,
  tracker: Tracker,
  channels: Channels,
  progress: Progress? = none,
  mapping: Mapping = :not_begun,
  pub readonly totals: Totals = Totals {},
  // The maps that confirmed frames used, and that the slot map doesn't have.
  pub readonly undefined_maps: Set<MapId> = Set(),
}

type Mapping = not_begun | known(MapId) | unknown(since: Tick)

pub fn Splitter.new(take slot_map: SlotMap) -> Splitter {
  slots = slot_map.timing.slots
  Splitter {
    framer: Framer.new(slots),
    tracker: Tracker.new(slots),
    channels: Channels.new(slot_map.sensors.size),
    slot_map,
  }
}

// Takes the stream's next bytes. If it fails, `output` still has all that came before the failure.
pub fn Splitter.push(edit self, bytes: [u8], edit output: Output) {
  @framer.push(bytes)
  while @framer.next_arrival() is some(arrival) {
    @totals.intact += 1
    for confirmed in @tracker.admit(arrival) { @split(confirmed, edit output) }
  }
}

pub fn Splitter.finish(edit self, edit output: Output) {
  if @progress is some(progress) { @end_mapping(@start_of(progress.next_counter), edit output) }
}

// How much of the stream so far wasn't in any intact frame.
pub fn Splitter.stray_bytes(self) -> Int { @framer.stray_bits() / 8 }

fn Splitter.split(edit self, confirmed: Confirmed, edit output: Output) {
  counter = confirmed.frame.counter
  announcement = confirmed.frame.announcement
  map = confirmed.frame.map_id()
  if @progress is some(progress) and progress.next_counter < counter {
    @bridge(progress, confirmed, edit output)
  }

  @use_map(map, counter, edit output)
  if @progress is none {
    // An announcement of a change to come doesn't say when the present map began.
    @channels.backdate(if announcement.at <= counter { @start_of(announcement.at) } else { 0 })
  }

  if @slot_map.tables.get(map) is some(table) {
    @channels.split(table, @start_of(counter), confirmed.frame.words, edit output)
  } else {
    @undefined_maps.add(map)
  }

  @totals.confirmed += 1
  @progress = Progress { next_counter: counter + 1, announcement }
}

// Lists the gaps for the frames that are missing before `next`. The announcements on either side
// say which maps those frames used, unless there was another between them that was never heard.
fn Splitter.bridge(edit self, progress: Progress, next: Confirmed, edit output: Output) {
  (before, after) = (progress.announcement, next.frame.announcement)
  (from, to) = (progress.next_counter, next.frame.counter)
  last_change = after.at.clamp(from, to)
  first_change = before.at.clamp(from, last_change)
  is_unbroken = after.serial == before.serial +% 1 and after.from == before.to
  between: MapId? = if is_unbroken { before.to } else { none }
  reason: Reason = if next.follows_doubt { :uncertain_counter } else { :lost_frames }

  @skip(before.from, from, first_change, reason, edit output)
  @skip(between, first_change, last_change, reason, edit output)
  @skip(after.to, last_change, to, reason, edit output)
  @totals.missing += to - from
}

fn Splitter.skip(edit self, map: MapId?, from: Int, to: Int, reason: Reason, edit output: Output) {
  if from == to { return }

  @use_map(map, from, edit output)
  if map is some(id) and @slot_map.tables.get(id) is some(table) {
    @channels.skip(table, @start_of(from), @start_of(to), reason, edit output)
  }
}

// Changes to `map` at frame `counter`, unless it's already in use.
fn Splitter.use_map(edit self, map: MapId?, counter: Int, edit output: Output) {
  now = @start_of(counter)
  if map is some(id) and @slot_map.tables.has(id) {
    if @mapping == :known(id) { return }
    @end_mapping(now, edit output)
    @channels.begin(now)
    @mapping = :known(id)
  } else if @mapping is not :unknown(_) {
    @end_mapping(now, edit output)
    @mapping = :unknown(now)
  }
}

fn Splitter.end_mapping(edit self, end: Tick, edit output: Output) {
  match @mapping {
    :not_begun => {}
    :known(id) => {
      table = @slot_map.tables.get(id) else panic("a known map has a table")
      @channels.finish(table, end, edit output)
    }
    :unknown(since) => for sensor in 0..@slot_map.sensors.size {
      output.gaps.push(Gap {
        sensor: SensorId(sensor),
        first: since,
        last: end - 1,
        count: none,
        reason: :unknown_map,
      })
    }
  }
}

fn Splitter.start_of(self, counter: Int) -> Tick { counter * @slot_map.timing.slots }
