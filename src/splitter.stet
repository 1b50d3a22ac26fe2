// Turns a stream's bytes into samples and gaps, and follows its changes of map.
import ./actions { SensorId }
import ./channels { Channels, Gap, Reason, Sample, Span, Word }
import ./clock { Tick }
import ./frame { Announcement, Frame, MapId }
import ./framer { Framer }
import ./parts { Parts }
import ./slot_map { SlotMap }
import ./tracker { Confirmed, Stretch, Tracker, WentBack }

// Counts of frames, over all the parts.
pub data Totals {
  intact: Size = 0,
  confirmed: Size = 0,
  missing: Size = 0,  // Between a part's first confirmed frame and its last.
}

// Where the last confirmed frame left off.
type Progress { next_counter: Int, announcement: Announcement }

pub type Splitter {
  slot_map: SlotMap,
  framer: Framer,
  tracker: Tracker,
  channels: Channels,
  pub readonly parts: Parts = Parts.new(),
  progress: Progress? = none,
  mapping: Mapping = :not_begun,
  pub readonly totals: Totals = Totals {},
  // The maps that confirmed frames used, and that the slot map doesn't have.
  pub readonly undefined_maps: Set<MapId> = Set(),
  // Every frame that the tracker has confirmed. Only the proofs keep it.
  history: ProofOnly<List<Confirmed>> = proof_only([]),
}
  claim @history.size == @totals.confirmed
  // A half only waits under a known map, and it came from a confirmed frame of that map and part.
  claim channels.are_halves_from(
    @channels.halves,
    [],
    if @mapping is :known(map) {
      words_under(@parts.current, map, @history, @slot_map)
    } else {
      []
    },
  )

type Mapping = not_begun | known(MapId) | unknown(since: Tick)

pub fn Splitter.new(take slot_map: SlotMap) -> Splitter {
  slots = slot_map.timing.slots
  Splitter {
    framer: Framer.new(slots),
    tracker: Tracker.new(slots),
    channels: Channels.new(slot_map.sensors.size),
    slot_map,
  }
}

// Takes the stream's next bytes, and adds what they give to `parts`. If it fails, that still has
// all that came before the failure.
pub fn Splitter.push(edit self, bytes: [u8]) {
  // Every new sample has the time and the sensor that a confirmed counter and a slot give it, and
  // is in the output of the one part that its words came from. None is an invalid count.
  claim @has_added_to_own_parts(old @parts)
  claim identical(@slot_map, old @slot_map)

  @framer.push(bytes)
  while @framer.next_arrival() is some(arrival) {
    invariant @has_added_to_own_parts(old @parts)

    @totals.intact += 1
    for confirmed in @tracker.admit(arrival) {
      invariant @has_added_to_own_parts(old @parts)

      if confirmed.part != @parts.current {
        @end_part()
        @parts.begin(confirmed.part)
      }

      @split(confirmed)
    }
  }
}

// Ends the part that's being split. The caller does this for the last one, when the stream ends.
pub fn Splitter.end_part(edit self) {
  // A frame that's still unconfirmed gives no samples.
  claim @parts.has_same_samples(old @parts)

  // Nothing is left to carry over to another part.
  claim @progress is none and @mapping is :not_begun
  claim every half in @channels.halves { half is none }

  if @progress.take() is some(progress) { @end_mapping(@start_of(progress.next_counter)) }

  @channels = Channels.new(@slot_map.sensors.size)
  @mapping = :not_begun
}

// Forgets the output so far, once a sink has taken it.
pub fn Splitter.clear_output(edit self) { @parts.clear() }

// How much of the stream so far wasn't in any intact frame.
pub fn Splitter.stray_bytes(self) -> Int { @framer.stray_bits() / 8 }

pub fn Splitter.restarts(self) -> [WentBack] { @tracker.restarts }

// The recording ends at `stop`, if `push` failed with that, and otherwise with the last byte so
// far.
pub fn Splitter.long_stretches(self, stop: WentBack?) -> List<Stretch> {
  @tracker.long_stretches(stop?.bit else @framer.bits_pushed())
}

fn Splitter.split(edit self, confirmed: Confirmed) {
  proved require confirmed.part == @parts.current

  claim @history == old @history + [confirmed] and identical(@slot_map, old @slot_map)
  claim @has_added_sound_samples(@parts.current, old @parts.output.samples, @parts.output.samples)

  // No whole word of a confirmed frame is lost: it's a sample, or a gap if it's an invalid count.
  claim every word in words_of(confirmed.frame, @slot_map) {
    added = @parts.output.samples[(old @parts.output.samples).size..]
    channels.is_settled_if_whole(word, @slot_map.sensors, added, @parts.output.gaps)
  }

  // Nor is a low half: it ends a sample, or else its reading is a gap.
  claim every word in words_of(confirmed.frame, @slot_map) {
    channels.is_settled_if_low(word, @slot_map.sensors, @channels.map_start, @parts.output)
  }

  counter = confirmed.frame.counter
  announcement = confirmed.frame.announcement
  map = confirmed.frame.map_id()
  if @progress is some(progress) and progress.next_counter < counter {
    @bridge(progress, confirmed)
  }

  @use_map(map, counter)
  @parts.output.spans.push(Span {
    from: counter,
    to: counter + 1,
    is_confirmed: true,
    map: @known_map(),
  })

  if @progress is none {
    // Only a past change from another map says when this one began.
    has_changed = announcement.from != map
    @channels.backdate(if has_changed { @start_of(announcement.at) } else { 0 })
  }

  spec earlier = words_under(@parts.current, map, @history, @slot_map)
  spec heard = words_of(confirmed.frame, @slot_map)
  prove words_under(@parts.current, map, @history + [confirmed], @slot_map) == earlier + heard
  if @slot_map.tables.get(map) is some(table) {
    spec waiting = @channels.halves
    proof row_is_that_of_turn(counter, table.actions.size, @slot_map.timing.slots)
    prove heard
      == channels.words_from(table, counter * @slot_map.timing.slots, confirmed.frame.words)
    @channels.split(
      @slot_map.sensors,
      table,
      @start_of(counter),
      confirmed.frame.words,
      edit @parts.output,
    )
    prove channels.are_halves_from(@channels.halves, [], earlier + heard)
    prove every sample in @parts.output.samples[(old @parts.output.samples).size..] {
      channels.is_made_of(sample, [], earlier + heard)
    }
  } else {
    @undefined_maps.add(map)
  }

  @history = proof_only(@history + [confirmed])
  @totals.confirmed += 1
  @progress = Progress { next_counter: counter + 1, announcement }
}

// Lists the gaps for the frames that are missing before `next`. What's known of their map can only
// change at the frames that the announcements on either side name.
fn Splitter.bridge(edit self, progress: Progress, next: Confirmed) {
  claim @has_same_frames(old self) and @parts.has_same_samples(old @parts)

  (before, after) = (progress.announcement, next.frame.announcement)
  (from, to) = (progress.next_counter, next.frame.counter)
  first_change = min(before.at, after.at).clamp(from, to)
  last_change = max(before.at, after.at).clamp(from, to)
  reason: Reason = if next.follows_doubt { :uncertain_counter } else { :lost_frames }

  outage = Outage { from, to, before, after }
  @skip(outage.map_at(from), from, first_change, reason)
  @skip(outage.map_at(first_change), first_change, last_change, reason)
  @skip(outage.map_at(last_change), last_change, to, reason)
  @totals.missing += to - from
}

// The frames `from..to` are missing, and those on either side carry these announcements.
type Outage { from: Int, to: Int, before: Announcement, after: Announcement }

// The map that a missing frame used, if that can be known.
fn Outage.map_at(self, counter: Int) -> MapId? {
  // Each side is believed about its own end of the outage, if its change falls inside.
  if @from <= @after.at <= counter { return @after.to }
  if counter < @before.at <= @to and @before.at < @after.at { return @before.from }

  // Otherwise they have to agree, with no room for a change whose announcement was never heard.
  has_heard_all = @after == @before or @after.serial == @before.serial +% 1
  map = @after.map_at(counter)
  if map == @before.map_at(counter) and (has_heard_all or @after.at <= counter) {
    map
  } else {
    none
  }
}

fn Splitter.skip(edit self, map: MapId?, from: Int, to: Int, reason: Reason) {
  claim @has_same_frames(old self) and @parts.has_same_samples(old @parts)

  if from == to { return }

  @use_map(map, from)
  @parts.output.spans.push(Span { from, to, is_confirmed: false, map: @known_map() })
  if map is some(id) and @slot_map.tables.get(id) is some(table) {
    @channels.skip(table, @start_of(from), @start_of(to), reason, edit @parts.output)
  }
}

// Changes to `map` at frame `counter`, unless it's already in use.
fn Splitter.use_map(edit self, map: MapId?, counter: Int) {
  claim @has_same_frames(old self) and @parts.has_same_samples(old @parts)
  claim if map is some(id) and @slot_map.tables.has(id) {
    @mapping == :known(id)
  } else {
    @mapping is :unknown(_)
  }

  // No half waits across a change of map.
  claim @mapping == old @mapping or every half in @channels.halves { half is none }

  now = @start_of(counter)
  if map is some(id) and @slot_map.tables.has(id) {
    if @mapping == :known(id) { return }
    @end_mapping(now)
    @channels.begin(now)
    @mapping = :known(id)
  } else if @mapping is not :unknown(_) {
    @end_mapping(now)
    @mapping = :unknown(now)
  }
}

fn Splitter.end_mapping(edit self, end: Tick) {
  claim @has_same_frames(old self) and @parts.has_same_samples(old @parts)
  claim every half in @channels.halves { half is none }

  match @mapping {
    :not_begun => {}
    :known(id) => {
      table = @slot_map.tables.get(id) else panic("a known map has a table")
      @channels.finish(table, end, edit @parts.output)
    }
    :unknown(since) => for sensor in 0..@slot_map.sensors.size {
      @parts.output.gaps.push(Gap {
        sensor: SensorId(sensor),
        first: since,
        last: end - 1,
        count: none,
        reason: :unknown_map,
      })
    }
  }
}

fn Splitter.known_map(self) -> MapId? {
  if @mapping is :known(id) { id } else { none }
}

fn Splitter.start_of(self, counter: Int) -> Tick { counter * @slot_map.timing.slots }

// A change of map takes effect at the announced frame.
spec fn map_of(frame: Frame) -> MapId {
  if frame.counter >= frame.announcement.at {
    frame.announcement.to
  } else {
    frame.announcement.from
  }
}

// A word's time and action come from its frame's header and its slot, and from nothing that came
// before, so a lost frame can't shift them. Under a map that isn't defined, a frame has no words.
spec fn words_of(frame: Frame, slot_map: SlotMap) -> [Word] {
  table = slot_map.tables.get(map_of(frame)) else return []
  slots = slot_map.timing.slots
  turn = frame.counter % max(table.actions.size / slots, 1)
  range_list(0, frame.words.size).map(slot => Word {
    tick: frame.counter * slots + slot,
    action: table.actions.get(turn * slots + slot) else :skip,
    bits: frame.words.get(slot) else 0,
  })
}

spec fn words_under(part: Int, map: MapId, history: [Confirmed], slot_map: SlotMap) -> [Word] {
  history.flat_map(one => if one.part == part and map_of(one.frame) == map {
    words_of(one.frame, slot_map)
  } else {
    []
  })
}

// A sample is sound if it's made of words from this part's confirmed frames, all of one map, and
// isn't its sensor's invalid count.
spec fn Splitter.is_sound(self, part: Int, sample: Sample) -> Bool {
  not channels.is_invalid_count(sample.sensor, sample.bits, @slot_map.sensors) and any map: MapId {
    channels.is_made_of(sample, [], words_under(part, map, @history, @slot_map))
  }
}

spec fn Splitter.has_added_sound_samples(
  self,
  part: Int,
  before: [Sample],
  after: [Sample],
) -> Bool {
  before.is_prefix_of(after) and every sample in after[before.size..] { @is_sound(part, sample) }
}

spec fn Splitter.has_added_to_own_parts(self, before: Parts) -> Bool {
  @parts.first() == before.first()
    and before.current <= @parts.current
    and every part in before.first()..=@parts.current {
      @has_added_sound_samples(part, before.samples_of(part), @parts.samples_of(part))
    }
}

spec fn Splitter.has_same_frames(self, other: Splitter) -> Bool {
  @history == other.history and identical(@slot_map, other.slot_map)
}

proof fn row_is_that_of_turn(counter: Int, cycle: Int, slots: Int) {
  require counter >= 0, cycle > 0, slots > 0, cycle % slots == 0
  claim cycle / slots > 0 and counter * slots % cycle == counter % (cycle / slots) * slots
}
