# Reviews

## 2027-01-07, of eabb949
**No bug found.**

### What I tried
I built an optimized program that imports the package, and compared its answers with a model that I
wrote in Python from README.md. They never differed.
- 66,000 frames through `decode`: all 65,536 ranges in sectors of seven widths, one near or blind
  beam at each place in sectors of 1 to 130 beams, frames of 65,535 beams, and frames that were cut
  short, doubled, padded or had a bit flipped.
- 300,000 frames through 5,000 monitors, comparing each verdict and its reason. They had ranges on
  both sides of each limit, true and differing repeats, clocks that ran backward, gaps at the
  timeout and just past it, and the largest Ints as times, limits, margins, counts and timeouts.

I also tried each `Refusal`, the demo and README.md's examples. The benchmark agrees with
README.md's times, and memory stays flat over 50 million frames. A caller can't change a monitor's
setup.

### For the owner to decide
These follow README.md or NOTES.md, but could hurt a user. I saw each one. The setup is the
ticket's: ends 2, 4, 6; stop limits 300, 500, 300; slow limits 600, 1500, 600; margin 100; count 3;
timeout 100. "Open" has every beam at 4 m, and "obstacle" has beam 2 at 499 mm. Each case starts
from go, with the latest frame at 30, unless it says otherwise.

1. **An obstacle in a repeat doesn't start the count again** (NOTES.md, question 2). Open and then
   obstacle at 40 give stop, and one open frame at 41 gives go, even with a count of 1,000. If every
   other cycle gets that pair, the verdict flaps between stop and go on each cycle. With the
   obstacle first in each pair, it stays at stop. A new monitor that gets the pair at 10 and 20, and
   open at 30, also gives go. README.md's `cycle` gives all waiting frames one time, so this takes
   no faulty link, just a scanner that's sometimes ahead of the loop.
2. **A stuck clock leaves go in place** (NOTES.md, question 3). After 10,000 more open frames at 30,
   the verdict at 30 is go. It's also go if no frames come, so a dead scanner isn't noticed.
3. **A frame that has waited counts as fresh.** README.md's `cycle` times a frame when it's taken
   from the queue. With a count of 1, a loop that stalls until 5,000 and then finds one open frame
   gets go, however long ago the scanner sent it.
4. **A bad second cable stops the robot for as long as it's bad** (NOTES.md, question 1). If each
   open frame is followed by a copy without its last byte, every cycle ends in stop, rejected. The
   ticket would pass over those copies. This is safe, but a second cable then doesn't keep it
   moving.
5. **A copy is only harmless if it comes at once.** One open frame and its copies at 0, 1 and 2 take
   a new monitor to go. A copy that keeps its own time but comes after a newer frame (40, 50, 40)
   gives stop, clock. The ticket asks for both.

## 2027-01-07, of c9ee030
**No bug found.**

### What I tried
I looked where the review above didn't: at other builds, at the heap and the caller's buffer while
the code runs, and at what an importer can do.
- **From C,** as a release, as a `--min` build, and with the version of `decode` for processors
  without AVX2. Each got a million frames, on four threads with their own monitors, and agreed with
  C's own 16-bit floats. A fifth of the frames had the wrong length. They lay at odd addresses or
  against unreadable pages, and were overwritten before the last question. Decoding, giving and
  asking made no call to `malloc` or `free`, and valgrind found nothing in 8,000 frames.
- **As JavaScript and as Wasm,** with all 65,536 ranges in sectors of seven widths, and 360,000
  frames through monitors, with times around 2^31, 2^32 and ±2^53. Each distance and printed verdict
  agreed with a model of README.md's rules.
- **As an importer.** README.md's examples can also be proved never to panic and to end. A caller
  can't edit a `Distances` or a monitor's count of clear frames. Copies of a monitor, or of its
  setup, don't affect each other.
- `stet release --scripts` passes on a fresh clone.

I didn't run it on an ARM processor, or measure the heap in JavaScript.

### For the owner to decide
These also follow README.md or NOTES.md, and I saw each one. They have the setup and the start of
the five above.

6. **A clock that wraps or steps back can give go with a dead scanner.** No frame comes after 30,
   and the controller's clock is a 16-bit count of milliseconds. The verdict is stop, late at 131.
   But each time that the clock wraps, every 65.5 seconds, it's go again from 30 to 130. A clock
   that's set back by a second does the same once. That's because asking changes nothing. README.md
   warns of a clock that sticks, but doesn't say to use one that never wraps or goes back.
7. **A setup that can never give go is accepted, and its reason doesn't say so.** With a margin of
   70,000,000, which no range can reach, nearly 1,000 open frames leave a new monitor at stop,
   holding. A timeout that's just under the scanner's period does the same: open frames 101 ms apart
   each give stop, holding. With a count of 1, those frames give stop, late and then go, every time.

I also tried the link's gaps, which the owner has settled. One flipped bit turns stop at 250 mm into
go, and three replayed open frames clear an obstacle. A monitor stops for a moved sector end, while
`decode` reports the obstacle in the neighboring sector.
