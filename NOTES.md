# Notes

## Open questions
- SPEC.md gives no stream format or slot map format, so this project defines both. Is there a
  transmitter whose format they should match?
- "Without buffering more than a frame" is taken to mean that at most one whole frame is held back,
  while the frame that may confirm its counter arrives. Input is still read in blocks.
- What should happen if the counter starts again? Later times can't be known, so for now the run
  stops with exit code 1, keeps what came before, and names the byte. Two or more frames that are
  sent again look the same. One repeated frame is just discarded.
- Is one agreeing frame enough to make a counter certain? With two faults, a wrong counter is believed
  and a shared slot can go to the wrong sensor (README.md). Asking for more agreement after a jump
  would catch some of those, but would hold more than one frame, or else discard good ones.
- Should a run fail if its stream ends in a long stretch that's never confirmed? Two good frames and
  then 999 unconfirmed ones give exit code 0 and no gaps, and only the summary shows the loss. The
  alternative is exit code 1 past some limit, or a gap with no end.
- Must a row be whole even after SIGKILL or a power cut? Rows are added in place, so that a live run
  can be watched, and a last line with no newline has to be ignored. The alternative is to give the
  files their names only once they're complete.

## Rules that must always hold
These take a confirmed counter to be right. A second fault can get a wrong one confirmed, and the
stream can't show that. README.md says when it happens, and what it spoils.

1. A shared slot is never assigned to a sensor while the frame counter is uncertain.
2. A reading with a missing half becomes a gap. Halves of different readings are never joined.
3. Lost frames never shift the timestamps of later samples once the counter is confirmed.
4. Every row of a series is made of words from confirmed frames, with the time and the sensor that
   their counters and slots give. If those counters are right, it's a value that this sensor sent at
   that time. The times only rise, whatever the counters say.
5. Between the first and last confirmed frames, every reading is in its series or in the list of
   gaps, and never in both.
6. A change of map takes effect at the announced frame, even if that frame is lost.
7. No more than one frame is held back, however long or damaged the stream is.

## Other rules
- A frame with a wrong checksum or an unconfirmed counter gives no samples, even from fixed slots.
- Damage before the first confirmed frame or after the last has no known time. It's counted in the
  summary, and isn't in the list of gaps.
- Both halves of a reading are in one cycle, the high half first, with no other reading of that
  sensor between them. They're never joined across a change of map, even if both maps have them.
- A frame's turn is its counter modulo the map's turns, whenever the map began.
- The rate and the number of slots are the same for every map of a stream.
- The list of gaps is in time order for each sensor, but not across sensors.
- A reading whose halves are lost in two outages takes the reason of the later one.
- An announcement of the map that's already in use changes nothing, and cuts no reading.
- If the announcements on either side of an outage disagree about the map between them, it's unknown.
  The serial wraps, so an outage that hides exactly 65,536 announcements can seem to hide none.
- An undefined map gives exit code 1 only if a confirmed frame uses it.
- A frame that loses its last bits is used if the bits that follow complete it, and so is the next.
- A run that exits with 0 has all of its output on the disk. One that can't write takes back the
  write that failed, so every file ends with a whole row, unless the disk refuses that too.
- SIGKILL or a second Ctrl-C ends a run at once. It leaves the rows that it had written, and a
  file's last row may then be cut short, with no newline.
