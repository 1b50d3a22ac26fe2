// A plain receiver for the model test. From the frames that are used, it says exactly what becomes
// of every reading. It visits each tick of the recording, and uses no action table.
import ./channels { Gap, Output, Reason, Sample, Span }
import ./frame { Announcement, Frame }
import ./link { Used, slots }

// `first` and `last` are positions in a cycle.
pub data Place { sensor: u16, first: Int, last: Int }
pub data Layout { turns: Int, places: List<Place> }

pub fn Layout.place_at(self, tick: Int) -> Place? {
  @places.first_where(place => place.first == tick % (@turns * slots))
}

// What's known of one frame, even if it was lost. Its map is none if that's unknown or undefined.
data KnownFrame { map: u8?, content: Content }
type Content = words(List<u16>) | missing(Reason)

fn map_by(announcement: Announcement, counter: Int) -> u8 {
  if counter >= announcement.at { announcement.to } else { announcement.from }
}

// The map of a lost frame, if the frames on either side give it.
fn map_between(earlier: Frame, later: Frame, counter: Int) -> u8? {
  (before, after) = (earlier.announcement, later.announcement)
  map = map_by(before, counter)
  agreed: u8? = if map == map_by(after, counter) { map } else { none }
  if after.at <= earlier.counter { return agreed }
  if counter >= after.at { return after.to }

  is_overtaken = before.at > later.counter or before.at >= after.at
  if counter < before.at and not is_overtaken { return before.from }
  if after.serial -% before.serial <= 1 { agreed } else { none }
}

// Has each counter from the first frame that's used to the last.
fn timeline_of(used: [Used], map_count: Int) -> Map<Int, KnownFrame> {
  var timeline = Map<Int, KnownFrame>()
  for i, one in used {
    frame = one.heard.frame
    if used.get(i - 1)?.heard.frame is some(before) {
      reason: Reason = if one.follows_doubt { :uncertain_counter } else { :lost_frames }
      for counter in before.counter + 1..frame.counter {
        map = map_between(before, frame, counter)
        timeline[counter] = KnownFrame { map, content: :missing(reason) }
      }
    }

    map = map_by(frame.announcement, frame.counter)
    timeline[frame.counter] = KnownFrame { map, content: :words(frame.words) }
  }

  for _, edit known in timeline {
    if known.map is some(id) and id >= map_count { known.map = none }
  }

  timeline
}

// Returns the samples, a span for each frame, a gap for each reading that's missing, and each
// sensor's gap for each run of frames whose map is unknown. They're all in the order in which they
// begin. `invalid` has an item for each sensor, with the bits of its invalid count.
pub fn receive(used: [Used], layouts: [Layout], invalid: [u32?]) -> Output {
  opening = used.first() else return Output {}
  timeline = timeline_of(used, layouts.size)
  start = opening.heard.frame.counter
  var output = Output {
    gaps: lone_low_halves(start, opening.heard.frame.announcement, timeline, layouts),
  }

  for counter, known in timeline {
    is_confirmed = known.content is :words(_)
    output.spans.push(Span { from: counter, to: counter + 1, is_confirmed, map: known.map })
    if known.map is some(map) {
      for tick in counter * slots..(counter + 1) * slots {
        place = layouts[map].place_at(tick) else continue
        add_reading(place, tick, timeline, invalid[place.sensor], edit output)
      }
    } else if not is_unknown(counter - 1, timeline) {
      var end = counter
      while is_unknown(end, timeline) { end += 1 }
      for sensor in 0..invalid.size {
        output.gaps.push(Gap {
          sensor: u16(sensor),
          first: counter * slots,
          last: end * slots - 1,
          count: none,
          reason: :unknown_map,
        })
      }
    }
  }

  output
}

fn is_unknown(counter: Int, timeline: Map<Int, KnownFrame>) -> Bool {
  timeline.get(counter) is some(known) and known.map is none
}

// Whether the recording runs from one tick to the other with no change of map.
fn has_one_map(first: Int, last: Int, timeline: Map<Int, KnownFrame>) -> Bool {
  for counter in first / slots..=last / slots {
    if not timeline.has(counter) or timeline[counter].map != timeline[first / slots].map {
      return false
    }
  }

  true
}

fn add_reading(
  place: Place,
  tick: Int,
  timeline: Map<Int, KnownFrame>,
  invalid: u32?,
  edit output: Output,
) {
  sensor = place.sensor
  last = tick + place.last - place.first
  if not has_one_map(tick, last, timeline) {
    output.gaps.push(gap_at(sensor, tick, :missing_half))
    return
  }

  match (timeline[tick / slots].content, timeline[last / slots].content) {
    (:words(highs), :words(lows)) => {
      high = if last == tick { 0 } else { u32(highs[tick % slots]) }
      bits = high * 65_536 + lows[last % slots]
      if invalid == bits {
        output.gaps.push(gap_at(sensor, tick, :invalid_count))
      } else {
        output.samples.push(Sample { sensor, tick, bits })
      }
    }
    (:missing(_), :missing(reason)) => output.gaps.push(gap_at(sensor, tick, reason))
    else => output.gaps.push(gap_at(sensor, tick, :missing_half))
  }
}

// The readings that began before the first frame, `start`, and whose low halves arrived. Unless
// that frame announces a past change from another map, its own may be of any age.
fn lone_low_halves(
  start: Int,
  announcement: Announcement,
  timeline: Map<Int, KnownFrame>,
  layouts: [Layout],
) -> List<Gap> {
  map = timeline[start].map else return []
  map_began = if announcement.at <= start and announcement.from != announcement.to {
    announcement.at
  } else {
    0
  }

  var gaps = List<Gap>()
  for tick in max(map_began, start - layouts[map].turns) * slots..start * slots {
    place = layouts[map].place_at(tick) else continue
    last = tick + place.last - place.first
    if last >= start * slots
        and has_one_map(start * slots, last, timeline)
        and timeline[last / slots].content is :words(_) {
      gaps.push(gap_at(place.sensor, tick, :missing_half))
    }
  }

  gaps
}

fn gap_at(sensor: u16, tick: Int, reason: Reason) -> Gap {
  Gap { sensor, first: tick, last: tick, count: 1, reason }
}
