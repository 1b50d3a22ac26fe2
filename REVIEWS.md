# Reviews

## 2027-01-07, at 262e508

I found one bug, a slowdown, and no wrong sample, gap or figure.

### Bug: `split` takes minutes on a map with tens of thousands of sensors

    awk 'BEGIN {
      print "rate 1\nslots 1024"
      for (s = 0; s < 65536; s++) print "sensor s" s " i16"
      print "map 1 turns 64"
      for (s = 0; s < 65536; s++) print "s" s, s % 1024 "@" int(s / 1024)
    }' > tmp/wide.map
    tmp/main simulate tmp/wide.map --frames 25600 --out tmp/wide.bin
    tmp/main split tmp/wide.map tmp/wide.bin --out tmp/wide

This should take seconds. The map is within the limits, the stream is a clean file of 53 MB, and it has
fewer samples than the example day that README.md times at 2.5 seconds. It took 144 seconds, and
exited with 0. Each of these files has about 26 million samples:

| Sensors | Slots | Frames | `split` | `stats` |
|-|-|-|-|-|
| 200 | 200 | 128,000 | 2.1 s | 0.4 s |
| 1,024 | 1,024 | 25,600 | 5.7 s | 0.6 s |
| 8,192 | 64 | 400,000 | 42 s | 0.8 s |
| 32,768 | 128 | 200,000 | 128 s | 0.8 s |
| 65,536 | 1,024 | 25,600 | 144 s | 3.6 s |

So it matters only to a tower with thousands of sensors.

### For the owner to decide

Each of these follows the rules as they're written, or no rule covers it. I saw each one. All exit with 0
and print no warning, except the last.

1. **A wrong counter that's believed gives a value to the wrong sensor,** as README.md says. With `a 0@0`
   and `b 0@1`, lose frame 2 and have frame 3 say that it's 2. Then b's value is in a's series.
2. **A counter that stalls once makes every later time a frame early.** With the counters 0, 1, 2, 2, 3, 4,
   the second 2 is discarded as a repeat even if its words differ. No gap is listed, and the only sign
   is `frames discarded: 1`. Should a repeat with different words be reported?
3. **A 32-bit gauge that fails or recovers between its halves can still give a spike.** With
   `i32 invalid -2147483648`, the words 8000 and 0190 (hex) give the sample -2147483248, which becomes
   `min`. The ticket does say never to compare one half.
4. **A link that loses every other frame gives no samples at all.** The frames 0, 1, 3, 5, … 999, 1000
   give four samples. The 498 intact frames between are listed as `uncertain_counter`. At the end of a
   recording, 99 such frames are in no gap, and only the summary counts them. `stats` has no summary.
5. **A file that's still being recorded is read only up to its size at the start.** I added 10,000 frames
   to an 80 MB file while `split` was reading its first half, and they were left out.
6. **An outage that hides exactly 65,536 announcements** is listed as `lost_frames`, with the counts of the
   map on either side, as NOTES.md says. No sample is wrong.
7. **A run stops at a 101st part,** with exit code 1, however good the rest of the stream is. On a live
   stream, nothing more is recorded.

Also, README.md gives about 60 MB for `stats` on 65,536 sensors. On the map above, `--period 64` took 75 MB.

### What I tried

- 3,000 random streams, against a separate model of what was sent, with exact fractions. They mixed all
  four types, extreme scales, invalid counts, up to 256 turns, changes, undefined maps, outages, flips,
  gained bits, wild counters and counters up to 2^48 - 1. Every series, the times and counts of the gaps,
  and every row of `stats` matched.
- Odd `invalid`, `scale` and `unit` words, a byte order mark, CR LF and tabs.
- Sync patterns in the data, a replay, a stream that's cut at both ends, and `stats` appending to its input.
- Links, pipes, a socket, a terminal that hangs up, and a file that's replaced while it's read.
- Odd output paths, a full or closed standard output, `nohup` and SIGKILL.
- A stream that's quiet for 200 seconds, a reader that stalls as long, and a first byte that comes just
  as `split` stops waiting for it.
