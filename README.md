# towersplit

Wind engineers record a tall building's sway, pressures and temperatures in one continuous stream of
bits. `towersplit` turns that stream into a CSV file for each sensor, with a time for every value, and
lists the readings that were lost on the way. It can also work out each sensor's ten-minute statistics,
in real units.

The stream is made of numbered *frames*, and each frame has the same number of 16-bit *slots*. A fast
sensor takes several slots of a frame, slow ones take turns in a shared slot, and a 32-bit reading is
split into two *halves*. You describe this in a text file, the *slot map*. That can hold several *maps*,
such as one for calm weather and one for a storm, and the stream announces when it changes between them.

The rules that give each value its sensor and its time are proved for every input. Reading the slot map,
finding the frames and writing the files are only tested. [The last section](#whats-proved-and-whats-only-tested)
has the details. Read [the limits](#limits) before you rely on a recording.

## Splitting a stream

Run these commands from the top of the project. They build the program, simulate a minute of the example
tower over a faulty link, and split that into the folder tmp/storm, which has to be new or empty.

    stet build -o tmp/towersplit
    tmp/towersplit simulate examples/tower.map --frames 3000 --change 1500:2 \
      --drop 0.01 --flip 0.01 --slip 0.01 --glitch 0.01 --out tmp/storm.bin
    tmp/towersplit split examples/tower.map tmp/storm.bin --out tmp/storm

`split` prints this summary:

    frames used:      2903
    frames missing:   97
    frames discarded: 33
    stray bytes:      1564
    samples:          19190
    gaps:             367

Each sensor now has a series of its own. tmp/storm/series/sway_x.csv begins like this:

    time,value
    0.000000000,0
    0.010000000,251
    0.020000000,503

The missing readings are listed in tmp/storm/gaps.csv, which begins like this:

    sensor,first,last,readings,reason
    sway_x,2.060000000,2.070000000,2,lost_frames
    sway_y,2.062500000,2.072500000,2,lost_frames

If you name no stream, `split` reads standard input, and writes rows as the frames arrive. So it can
follow a file that's still growing, through a pipe. This command splits the same minute, and then waits
for more frames until you press Ctrl-C. That works for `stats` too.

    tail -c +1 -f tmp/storm.bin | tmp/towersplit split examples/tower.map --out tmp/live

## The other commands

`stats` prints [statistics](#statistics) in place of the series. `actions` prints what a slot map says
to do with each slot, so that you can check it.

    tmp/towersplit stats examples/tower.map tmp/storm.bin --period 10
    tmp/towersplit actions examples/tower.map

`simulate` makes a stream, as it did above. With `--runs K`, it sends its frames and changes K times
over, each time from frame 0. Every command lists its options if you give it `--help`.

## The output

Each sensor's series is in `series/NAME.csv`. A value is the sensor's raw count, or with `--units` its
value in real units. A time is in seconds since frame 0, and is that of the reading's first slot:
`(counter + slot / slots) / rate`. The counter is the frame's number, and a frame is only used once
another has [confirmed](#the-stream) that.

A row of `gaps.csv` has the times of the first and last readings that are missing, how many there are,
and one of these reasons.

| Reason | Meaning |
|-|-|
| `lost_frames` | The frames never came, or were damaged. |
| `uncertain_counter` | In this outage, at least one frame came whose counter wasn't confirmed. |
| `missing_half` | An outage, a change of map or an end of the recording cut the reading in two. |
| `unknown_map` | The map isn't defined, an announcement was never heard, or those on either side of an outage disagree. Every sensor gets a row for all of those frames, with no count. |
| `invalid_count` | The reading arrived whole, with its sensor's `invalid` count. Each such reading has its own row. |

If the counter goes back, a new *part* begins, with the first of two frames that agree on that. The
stream can't tell a restart from a replay, so 0, 1, 2, 3, 2, 3, 4, 5 gives frames 0 to 3 in part 1,
and 2 to 5 in part 2. One repeated frame is just discarded.

- Part 1 is at the top of the folder. Later ones are in `part2/`, `part3/` and so on, each with its own
  `series/` and `gaps.csv`. For each, a line on standard error gives the folder, the byte and the two
  counters.
- Each part is a recording of its own, with times from its own counters. No half, map or gap carries
  over. The summary counts the whole run, and no frame counts as missing between two parts.

A stretch before the first confirmed frame, after the last or between two parts has no known time, so
it isn't in the gaps. If it has as many bits as 100 frames or more, a line on standard error calls it
unconfirmed, and gives the byte where it begins and its length in bytes.

`split` exits with 0 if the stream was split, with or without gaps. 1 means that no frame was confirmed, a
map was undefined, the counter went back or there was such a long stretch. 2 is a bad argument, slot
map or input file, and 3 is a failed write. A run with several problems reports each on a line of
standard error.

Ctrl-C, SIGTERM and SIGHUP end the recording at the last byte that was read. `split` completes the
files and prints the summary, and then ends by that signal, however long its output stalls.

**Leave the folder alone until the run ends.** Reading or copying its files is safe, and if the whole folder
is moved within its disk, the run carries on there. But if a series or gaps.csv of the part that's being
recorded is deleted, replaced or changed in length, that's a failed write. The run notices by the time that
it next has rows to write there, or the part ends. It names the file, and writes nothing more to it.

## Statistics

`stats MAP [STREAM] [--period SECONDS]` prints CSV, and makes no files or summary. A period is 1 to
86,400 seconds, or 600 by default, and periods are counted from frame 0. There's a row for each part,
period and declared sensor, in that order.

| Columns | Meaning |
|-|-|
| `part` | From 1. |
| `start`, `end` | The period's limits, cut to the part's first and last confirmed frames. Consecutive periods with no confirmed frame share a row. |
| `sensor`, `unit` | As declared. |
| `samples`, `missing` | The readings that `split` would write, and those that it would count in its gaps. |
| `unknown_frames` | The frames that it would list as `unknown_map`. |
| `mean`, `std` | Exact, and rounded once to three more decimals than the values, with halves away from zero. `std` divides by the number of samples. |
| `min`, `min_time`, `max`, `max_time` | The least and greatest values, each with its earliest time. |

The last six are empty if there are no samples. A reading belongs to the period of its own time, which
includes its start and not its end. A missing one from before the part's first frame is in its first.

Damage, parts and signals give the same messages and exit codes as in `split`, except that a part is
just called `part2`. On a live stream, a row is out once a frame 256 past its `end` is confirmed, or
the next part begins.

## The slot map

A slot map gives the stream's timing, declares the sensors, and then gives them their slots in each map.

    rate 50              # frames in a second
    slots 6              # 16-bit words in a frame

    sensor sway i16      # u16, i16, u32 or i32
    sensor pressure u32 scale 0.05 offset -1.5 unit Pa
    sensor heat i16
    sensor strain i32

    map 1 turns 3        # it repeats every 3 frames, or every frame if that's left out
      sway 0 3           # slots 0 and 3 of every frame
      pressure 1+2       # the high half, and then the low half
      heat 5@0           # slot 5, when counter % turns is 0
      strain 5@1+5@2     # split across two frames

A sensor's line may end with `scale S`, `offset O`, `unit U` and `invalid N`, in any order, each at most
once. Its value is then exactly count × S + O, with as many decimals as the longer fraction of S and O as
written. Only `stats` and `split --units` use the first three.

- S and O are an optional minus, 1 to 9 digits, and optionally a point and 1 to 9 more. They're 1 and 0
  by default, and S can't be zero.
- U is up to 16 bytes, with no comma, double quote or control character. It's empty by default.
- N is the count that the gauge sends when it has failed, such as -32768. It's an optional minus and 1 to
  10 digits, within the type's range, and there's no default. It's compared with the raw count, both halves
  joined. A reading that has it is a gap and not a sample, so `stats` counts it as `missing`. It doesn't
  damage its frame, or change the exit code.

## The stream

This format, like the slot map's, is the project's own. Frames follow one another, highest bit first,
and may begin at any bit. Numbers are big-endian.

| Bytes | Field |
|-|-|
| 4 | The sync pattern, `1A CF FC 1D` |
| 6 | The frame counter |
| 2, 6, 1, 1 | The latest announcement: its serial, the frame of the change, the old map and the new |
| 2 each | The slots |
| 4 | The CRC-32 of all of the above, as in zlib |

Every frame repeats the latest announcement, both before its change and after. The next one has the
next serial. A stream that has had no change names the same map as old and new.

A counter is *confirmed* when another intact frame agrees with it: their counters differ by their
distance in the stream, to the nearest frame. A frame that doesn't agree with the last confirmed one
is held until the next arrives, and is used only if the next agrees with it and not with that one.

## Limits

### Sizes

- A stream has up to 500,000 frames a second, and up to 1,024 slots in a frame.
- A slot map has up to 65,536 sensors. Its maps are numbered 0 to 255, and each has up to 256 turns.
- There are at most 100 parts. Where a 101st would begin, the run stops and keeps what came before.

### Faults that can spoil a recording

- A counter that stalls once makes every later time a frame early. With the counters 0, 1, 2, 2, 3, the
  second 2 is taken for a repeat, even if its words differ. The only sign is one discarded frame.
- A restart is missed if damage hides it until the counter has caught up. No new part begins, and halves
  from either side of the restart can then be joined.
- A 32-bit gauge that fails or recovers between its halves can give a spike, despite `invalid`, since only
  the whole count is compared.
- A link that loses every other frame gives no samples while that lasts, since no frame confirms the next.
- An announcement's serial wraps, so an outage that hides exactly 65,536 of them can seem to hide none.

### A wrong counter that's believed

A wrong counter is caught when it's the only fault. It's confirmed, and believed, when a second fault
makes it agree with another frame:

- The stream lost or gained as many frames' worth of bits as the counter is wrong by. If frame 2 is
  lost and frame 3 says that it's 2, the counters are 0, 1, 2, 4, 5, just as if frame 3 were lost.
- The other frame's counter is wrong too, as when two frames running are too high by the same
  amount. That looks like an outage.

The stream can't show either, so nothing warns of it. That frame's samples get the wrong time, its
shared slots can go to the wrong sensors, and its halves can be joined to another reading's. Near a
change it can be read by the wrong map, and the gaps beside it are misplaced. Later samples keep their
true times, but a new part begins, with exit code 1, if two frames then seem to go back.

### Live runs and files

- A live run that's recording nothing, perhaps because its slot map is wrong, doesn't say so until it ends.
  So check that its series are growing.
- A dead 100 Hz gauge with `invalid` adds about 17 MB an hour to gaps.csv, or more if its name is long.
- A file is read only as far as its length when the run began, even after `<`. Frames that are added to it
  later are left out, with no warning. To follow it, use a pipe from `tail`, as shown above.
- SIGKILL or a power cut may leave a file's last row cut short, so ignore a last line that has no newline.
- An edit to a run's files may go unnoticed if it keeps the length, or comes in the instant of a write. So
  may a series past the 200th that's deleted and made again at the same length, on a disk that doesn't keep
  times of creation.

### Time and memory

These were measured by hand. Memory doesn't grow with the stream's length, or with the period of `stats`.

A day of the example tower is 24.84 million samples under its map 1, and 32.4 million under map 2. With
either, `split` takes about 2 seconds and 10 MB, and `stats` takes about a second.

| Sensors | `split`, on 26 million samples | Its memory |
|-|-|-|
| 200 | 1.3 seconds | 11 MB |
| 8,192 | 4 seconds | 30 MB |
| 65,536 | 6 seconds | 220 MB, or 420 MB with very long values from `--units` |

`split` saves up rows while there's input to hand, and writes them all before it waits for more. So with
thousands of sensors, a stream that keeps it waiting takes much more work for each sample than a file does.

With 65,536 sensors in one map, `stats` takes 50 to 85 MB, depending on the map and the period.

Each map's table takes about 16 bytes for each slot of each turn, and 50 for each of its sensors. The largest
take 4 MB with 1,024 sensors, and 7 MB with 65,536. `split` holds two copies of every table, and `stats`
three. The slot map's text is also in memory while it's compiled. So 256 of the largest maps take:

| Sensors in each | `simulate` | `split` | `stats` |
|-|-|-|-|
| 1,024 | 1.1 GB | 2.2 GB | 3.3 GB |
| 65,536 | 2.8 GB | 3.8 GB | 5.7 GB |

## What's proved, and what's only tested

A proof holds for every input, but each one covers a single step of the work. The jobs between and
around those steps are only tested.

### Proved

- **Frames.** Once a frame is found, it's accepted exactly when its checksum is right. Its fields are read
  as laid out above, and that can't crash. While the search for frames waits for input, it holds no more
  than one frame's bytes.
- **Counters.** A frame is confirmed, held or discarded exactly as described above, and is never used
  twice or out of order within a part. If two frames are where their true counters put them, they agree
  only if both are right or both are wrong by the same amount.
- **Times and sensors.** Every sample is one word of a confirmed frame, or two halves from confirmed
  frames of the same map. Its time and its sensor come only from its slot, and from its own frame's
  counter and map. So an unconfirmed frame gives nothing, and a lost one shifts nothing. Each 16-bit
  reading of a frame that's split becomes a sample, unless it's an invalid count.
- **Halves.** A low half is joined only to the high half of the same reading. Without that half the
  reading is a gap, unless it would have begun before its map took effect. A high half that's thrown away
  in an outage is a gap too, if the outage's map is known. Once a change of map is seen, no earlier half
  is joined.
- **Invalid counts.** No sample has its sensor's invalid count, under any map or in any part. A 16-bit
  reading, or a joined pair of halves, is an `invalid_count` gap if it has that count. Otherwise it's a
  sample, with its own count and time.
- **Outages.** A `lost_frames` or `uncertain_counter` gap has the exact times and count of a run of its
  sensor's readings that would have ended in the outage.
- **Parts.** A new part begins exactly when two frames confirm each other and neither is later than
  the last confirmed one, and it has them both. Only a 101st is refused. Every sample is made from
  the frames of one part, and belongs to that part.
- **Unconfirmed stretches.** If any frame is confirmed, the stretch before each part, and the one after
  the last, is picked for a report exactly when it has 100 frames' bits or more.
- **Maps.** No word belongs to two sensors, and no reading lies between the halves of another from its
  sensor. Samples and gaps go by the same list of each sensor's slots.
- **Series.** Each sample becomes one row of its own sensor's series, with exactly its count × scale +
  offset, and its exact time rounded down to a nanosecond.
- **Periods.** Each sample, and each reading that a gap counts, is counted exactly once in the periods of
  `stats`, for its own sensor. Counting a missing one changes no mean, deviation or peak. A part's periods
  never overlap. Once the complete ones are out, at most 256 are held, and each of those ended under 256
  frames ago.
- **Figures.** `mean` is the exact mean of the values that were counted, rounded once with halves away
  from zero. `min` and `max` are the first of the least and of the greatest of them, whatever the scale's
  sign.

### Only tested

- **Input.** The arguments and the slot map's text are read correctly, including each sensor's slots and
  settings. A sensor's scale and offset are left out without `--units`.
- **Frames.** The frames are found, along with the bits at which they begin.
- **Between the steps.** Every intact frame has its counter checked, every confirmed frame is split, and
  every sample and gap reaches the output.
- **Times.** A series' times only rise.
- **Halves.** Two halves that both arrive are always joined. The time at which a map took effect is worked
  out correctly. A high half is listed if it's cut off by a change, an unknown map or the end of a part.
- **Outages.** Every missing reading is listed, and just once. An outage's limits, maps and reason are
  right, and so are the rows for `unknown_map`.
- **Parts.** No map or gap carries over to the next part.
- **Unconfirmed stretches.** The last one ends where the recording does.
- **Periods.** Each reading lands in the right period and part, and `start`, `end` and `unknown_frames`
  are right.
- **Figures.** The right values are counted, in time order, and `std` is right.
- **Output.** The files and each part's folder are written correctly. So are the rows of gaps.csv and of
  `stats`, the messages and the exit codes.

### Not promised

- It isn't proved that a confirmed counter is right, since [it may not be](#a-wrong-counter-thats-believed).
- It isn't proved that the program never crashes. Some things are checked as it runs, and it stops if one
  is wrong: that each map's table is a whole number of frames, that `stats` gets a part's frames in order,
  and other indexes and sums.

### How it's tested

The main test draws maps, invalid counts, changes, undefined maps, outages, repeated frames, lost, gained
and flipped bits, and counters that are wrong by a little or a lot. It compares every sample, and every
missing reading and its reason, with a plain receiver's. It also compares them with what was really sent. If a
wrong counter was believed, that second check covers just the samples outside the time that it names.
It checks each part as a recording of its own, and also draws restarts and replays. The whole output of
`stats` is compared with a plain version's, on such maps and damage.

Other tests draw transmitters that replace an announcement or are reset during an outage. Those in
src/end_to_end/ run the commands on a simulated machine. They stop `split` by a signal, kill it, cut the
power, and fail or fill the disk as it writes. They move its folder, start another run in its place, and
delete, replace and resize its files. The scripts in test/ try the built program on real pipes and disks,
and on the largest maps.

To check all of this, run `stet prove --thorough` and `stet test --thorough --scripts`.
