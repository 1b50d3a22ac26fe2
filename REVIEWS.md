# Reviews

## 2027-01-07, at 1596ef9

I looked where the review below didn't, and found one bug. It needs the output folder to be moved during
a live run. The code hasn't changed since that review, so its bug is still open too.

### Bug: a live `split` whose folder is moved writes over the next run's rows

Someone moves a live run's folder aside, and starts a new run under the old name before stopping the first.

    awk 'BEGIN {
      print "rate 1\nslots 201"
      for (s = 0; s < 201; s++) print "sensor s" s " u16"
      print "map 1"
      for (s = 0; s < 201; s++) print "s" s, s
    }' > tmp/201.map
    tmp/main simulate tmp/201.map --frames 5 --out tmp/live.bin
    tmp/main simulate tmp/201.map --frames 105 | tail -c 2130 > tmp/other.bin
    { head -c 1278 tmp/live.bin; sleep 4; tail -c 852 tmp/live.bin; } |
      tmp/main split tmp/201.map --out tmp/rec &
    sleep 2
    mv tmp/rec tmp/old
    tmp/main split tmp/201.map tmp/other.bin --out tmp/rec
    wait

The first run should keep to its own files, or stop with exit code 3. NOTES.md says that a `split` that
exits with 0 has all of its output on the disk, and that every row is a value that its sensor sent then.
Both runs exited with 0, and reported 1,005 samples and no gaps. But `tmp/old/series/s200.csv` lacks its
last two rows, and they've destroyed three of the second run's, in `tmp/rec/series/s200.csv`:

    time,value
    100.995024875,36497
    101.995024875,47136
    102.995024875,3.995024875,49756
    4.995024875,43133
    875,30364

`s199.csv` is whole, so this takes over 200 sensors. It also takes a pause: if the 201st sensor has a row
to write between the move and the new run's start, the first run stops with exit code 3.

Smaller maps are hit if the counter then goes back. With two sensors, the first run put its `part2/` in the
second run's folder. When the second reached its own part 2, it stopped with exit code 3, since
`part2/gaps.csv` "already exists".

### For the owner to decide

I saw each of these. They're numbered after the seven below.

8. **A series that's changed during a live run loses rows, and the run exits with 0.** After `sed -i` or
   `rm` on one of the first 200 series, its later rows go nowhere, though the summary counts them. If a
   series is emptied, as log rotation does, its next row comes after as many zero bytes as it had held.
   Should `split` notice, or README.md say to leave the folder alone until the run ends?
9. **A restart can be missed if damage hides it until the counter has caught up.** Send frames 0, 1, 2, and
   restart with 0, two damaged frames, and 3, 4, 5. The second 0 counts as a repeat, so it's all one part,
   with no gap and exit code 0. With `a 0@0+0@1`, a high half from before the restart is joined to a low
   half from after it. That follows the rule for parts, and needs damage as long as the first run.
10. **A live run that's recording nothing doesn't say so until it ends,** as NOTES.md allows. After 5,000
    frames with the wrong number of slots, or with an undefined map, standard error was empty and gaps.csv
    had no rows. If the run is then killed, nothing says why the series are empty.
11. **A signal can print a stack trace.** Send SIGTERM to `stats` while its reader stalls for over 5
    seconds. It waits for the reader and completes its rows, but standard error gets "A task was canceled or
    timed out over 5 s ago", with advice for a programmer and ten lines of the stack.

Also, README.md gives 4 MB at the most for a map's table. With 256 such maps, `simulate` took 1 GB, but
`split` took 2 GB and `stats` 3 GB.

### What I tried

- 4,000 random streams with announcements that are late or contradict each other, counters that jump
  either way or wrap at 2^48, and halves up to 255 frames apart. The summary's counts and the number of
  parts matched a separate model. Times rose, no reading was both a sample and a gap, and `stats` agreed
  with `split`. Feeding some of them in pieces of 1 to 70 bytes changed nothing.
- `actions` against the places in those 4,000 slot maps, and 16,000 garbled copies of them. None panicked.
- `simulate` with chances of 1, odd numbers, and changes at frame 0, at the last counter and in a row.
- Standard input that starts partway through a file, pipes that don't block, all three standard streams
  closed, stopping and resuming, and limits on a file's size and on open files.
- Speed on 50 MB of sync patterns or idle fill, and on a day with most frames damaged: under 2 seconds
  each. With 65,536 sensors and 30% of the frames lost, `stats` took 8 seconds.

## 2027-01-07, at 262e508

I found one bug, a slowdown, and no wrong sample, gap or figure.

### Bug: `split` takes minutes on a map with tens of thousands of sensors

    awk 'BEGIN {
      print "rate 1\nslots 1024"
      for (s = 0; s < 65536; s++) print "sensor s" s " i16"
      print "map 1 turns 64"
      for (s = 0; s < 65536; s++) print "s" s, s % 1024 "@" int(s / 1024)
    }' > tmp/wide.map
    tmp/main simulate tmp/wide.map --frames 25600 --out tmp/wide.bin
    tmp/main split tmp/wide.map tmp/wide.bin --out tmp/wide

This should take seconds. The map is within the limits, the stream is a clean file of 53 MB, and it has
fewer samples than the example day that README.md times at 2.5 seconds. It took 144 seconds, and
exited with 0. Each of these files has about 26 million samples:

| Sensors | Slots | Frames | `split` | `stats` |
|-|-|-|-|-|
| 200 | 200 | 128,000 | 2.1 s | 0.4 s |
| 1,024 | 1,024 | 25,600 | 5.7 s | 0.6 s |
| 8,192 | 64 | 400,000 | 42 s | 0.8 s |
| 32,768 | 128 | 200,000 | 128 s | 0.8 s |
| 65,536 | 1,024 | 25,600 | 144 s | 3.6 s |

So it matters only to a tower with thousands of sensors.

### For the owner to decide

Each of these follows the rules as they're written, or no rule covers it. I saw each one. All exit with 0
and print no warning, except the last.

1. **A wrong counter that's believed gives a value to the wrong sensor,** as README.md says. With `a 0@0`
   and `b 0@1`, lose frame 2 and have frame 3 say that it's 2. Then b's value is in a's series.
2. **A counter that stalls once makes every later time a frame early.** With the counters 0, 1, 2, 2, 3, 4,
   the second 2 is discarded as a repeat even if its words differ. No gap is listed, and the only sign
   is `frames discarded: 1`. Should a repeat with different words be reported?
3. **A 32-bit gauge that fails or recovers between its halves can still give a spike.** With
   `i32 invalid -2147483648`, the words 8000 and 0190 (hex) give the sample -2147483248, which becomes
   `min`. The ticket does say never to compare one half.
4. **A link that loses every other frame gives no samples at all.** The frames 0, 1, 3, 5, … 999, 1000
   give four samples. The 498 intact frames between are listed as `uncertain_counter`. At the end of a
   recording, 99 such frames are in no gap, and only the summary counts them. `stats` has no summary.
5. **A file that's still being recorded is read only up to its size at the start.** I added 10,000 frames
   to an 80 MB file while `split` was reading its first half, and they were left out.
6. **An outage that hides exactly 65,536 announcements** is listed as `lost_frames`, with the counts of the
   map on either side, as NOTES.md says. No sample is wrong.
7. **A run stops at a 101st part,** with exit code 1, however good the rest of the stream is. On a live
   stream, nothing more is recorded.

Also, README.md gives about 60 MB for `stats` on 65,536 sensors. On the map above, `--period 64` took 75 MB.

### What I tried

- 3,000 random streams, against a separate model of what was sent, with exact fractions. They mixed all
  four types, extreme scales, invalid counts, up to 256 turns, changes, undefined maps, outages, flips,
  gained bits, wild counters and counters up to 2^48 - 1. Every series, the times and counts of the gaps,
  and every row of `stats` matched.
- Odd `invalid`, `scale` and `unit` words, a byte order mark, CR LF and tabs.
- Sync patterns in the data, a replay, a stream that's cut at both ends, and `stats` appending to its input.
- Links, pipes, a socket, a terminal that hangs up, and a file that's replaced while it's read.
- Odd output paths, a full or closed standard output, `nohup` and SIGKILL.
- A stream that's quiet for 200 seconds, a reader that stalls as long, and a first byte that comes just
  as `split` stops waiting for it.
