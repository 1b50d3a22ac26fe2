# Notes

## Open questions
- SPEC.md gives no stream format or slot map format, so this project defines both. Is there a
  transmitter whose format they should match?
- "Without buffering more than a frame" is taken to mean that at most one whole frame is held back,
  while the frame that may confirm its counter arrives. Input is still read in blocks.

## Rules that must always hold
1. A shared slot is never assigned to a sensor while the frame counter is uncertain.
2. A reading with a missing half becomes a gap. Halves of different readings are never joined.
3. Lost frames never shift the timestamps of later samples once the counter is confirmed.
4. Every row of a series is a value that this sensor sent at that time, and the times only rise.
5. Between the first and last confirmed frames, every reading is in its series or in the list of
   gaps, and never in both.
6. A change of map takes effect at the announced frame, even if that frame is lost.
7. No more than one frame is held back, however long or damaged the stream is.
