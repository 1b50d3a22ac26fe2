# Notes

## Open questions
None.

## Rules that must always hold
These take a confirmed counter to be right. A second fault can get a wrong one confirmed, and the
stream can't show that. README.md says when it happens, and what it spoils.

1. A shared slot is never assigned to a sensor while the frame counter is uncertain.
2. A reading with a missing half becomes a gap. Halves of different readings are never joined.
3. Every row of a series is made of words from confirmed frames, with the time and the sensor that
   their counters and slots give, so lost frames never shift later samples. If those counters are right,
   it's a value that this sensor sent at that time. The times only rise, whatever the counters say.
4. Between the first and last confirmed frames, every reading is in its series or in the list of
   gaps, and never in both.
5. A change of map takes effect at the announced frame, even if that frame is lost.
6. Each part is a recording of its own, and rules 1 to 5 hold within it. No reading is made from frames
   of two parts, and no half, map or gap carries over.
7. `stats` counts every reading that `split` would write or count as missing in exactly one row, of its
   own part and sensor.
8. No series, mean, deviation or peak ever includes a missing reading or a sensor's invalid count, and
   every other sample keeps its value and its time.
9. No more than one whole frame is held back, however long or damaged the stream is, though input is
   read in blocks and rows are written in batches. Memory may grow with the number of sensors, but not
   with the stream's length or with the period of `stats`.
10. A run changes only files that it made, and creates nothing in another run's folder.
11. A `split` that exits with 0 has all of its output on the disk, with every row that its summary counts.
    README.md says which edits to its files may go unnoticed.
12. A live run writes all of its rows before it waits for input, and one that's killed leaves no unlisted
    hole in a series.

## Other rules
- The two frames that would have begun a 101st part count as discarded.
- Damage in an unconfirmed stretch is counted in the summary, however short the stretch is.
- In the message for a long unconfirmed stretch, its first byte and its length are both rounded down. The
  last one ends where the run does, even at a signal or a 101st part.
- A stream that can't be read at all, such as a folder, is refused with no summary and no output
  folder. If a later read fails, the output is completed up to there. Both give exit code 2.
- A run reports each of its problems when it ends. A failed write of the files or the statistics decides
  the exit code, then a failed read, then a problem in the stream, and last a summary that can't be
  printed.
- `simulate --runs` starts only the transmitter again. The link goes on, so each run has faults of its
  own, and begins at the bit where the last one ended.
- Both halves of a reading are in one cycle, the high half first, with no other reading of that
  sensor between them. They're never joined across a change of map, even if both maps have them.
- A change of map doesn't start the turns again.
- The rate and the number of slots are the same for every map of a stream.
- The list of gaps is in time order for each sensor, but not across sensors.
- A reading whose halves are lost in two outages takes the reason of the later one.
- An announcement of the map that's already in use changes nothing, and cuts no reading.
- An undefined map gives exit code 1 only if a confirmed frame uses it.
- A frame that loses its last bits is used if the bits that follow complete it, and so is the next.
- A `split` that can't write takes back the write that failed, so every file ends with a whole row, unless
  the disk refuses that too.
- A file that's renamed, or whose `series/` or part's folder is, counts as deleted. A symbolic link in its
  place counts as a replacement, even one that leads to it. The run stops at the first such file.
- A run whose folder is moved keeps the old name in its messages.
- If a part's folder is already there when the part begins, even an empty one, that's a failed write.
- While there's input to hand, `split` saves up rows for about a second at the most before it writes them.
- A second Ctrl-C ends a run at once, as SIGKILL does. It leaves the rows that it had written.
- A unit is one word, and `#` begins a comment there too. `unit` with no word after it is a bad slot map.
  The control characters are Unicode's, so U+0080 to U+009F are refused too.
- `split --units` keeps the header `time,value`, and doesn't write the unit.
- `stats` prints its header once the stream has given a byte or ended, or a signal has ended the run.
- A reader that closes the pipe, as `head` does, is a failed write for `stats`. A failed write can't be
  taken back there, so the last row may be cut short.
- A row of `stats` that's shared by periods with no confirmed frame is due 256 frames after its own `end`.
- `invalid -0` means 0, even for an unsigned sensor, and leading zeros count among the 10 digits.
- A reading with a missing half is `missing_half`, even if the half that came fits the invalid count.
