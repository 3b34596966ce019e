# scanframe
Decodes a safety scanner's frames of 16-bit float ranges into the minimum distance in each sector,
in whole millimeters. It always rounds toward closer, and a beam that's NaN, infinite or dropped
counts as zero. Its monitor turns those frames into a verdict of stop, slow or go. Neither decoding
nor using a monitor touches the heap, so both can run in a control loop.

## Using it
Add this folder to your project with `stet add DIR robot/scanframe`.

```stet
import robot/scanframe { Monitor, Setup, Verdict }

// Distances are in millimeters, and times in milliseconds.
const setup = Setup {
  ends: [1, 3],
  stop_limits: [300, 500],
  slow_limits: [600, 1500],
  margin: 100,
  count: 2,
  timeout: 100,
}

// A frame that's waiting in the queue, and the time that it arrived.
data Arrival { frame: List<u8>, time: Int }

// One cycle of the control loop. Give any waiting frames before asking, and ask even if there are
// none, so that a quiet scanner is noticed. Read `now` after taking them from the queue.
fn cycle(edit monitor: Monitor, waiting: [Arrival], now: Int) -> Verdict {
  // However long a frame waited, its age runs from when it arrived to the present.
  claim if waiting.last() is some(newest) { monitor.latest_time() == newest.time }
  claim result == monitor.verdict(now)
  claim never allocates
  claim never frees

  for arrival in waiting { monitor.observe(arrival.frame, arrival.time) }
  monitor.verdict(now)
}

// Two sectors. One has a beam of 1 m, and the other has beams of 3 m and 2 m.
const sample: List<u8> = [3, 0, 2, 1, 0, 3, 0, 0x00, 0x3c, 0x00, 0x42, 0x00, 0x40]

test "the robot goes after two clear frames, and stops when they stop coming" {
  var monitor = Monitor.new(setup)
  (first, second) = (Arrival { frame: sample, time: 10 }, Arrival { frame: sample, time: 20 })
  expect cycle(edit monitor, [first, first], 15) == :stop(:holding)  // These count as one.
  expect cycle(edit monitor, [second], 25) == :go
  expect cycle(edit monitor, [], 121) == :stop(:late)
}
```

examples/robot.stet is a whole control loop, which prints each verdict:

    stet build examples/robot.stet -o tmp/robot && tmp/robot

**Damaged or replayed frames are the link's job.** A frame has no checksum or sequence number, so an
old one looks like any other, and one flipped bit can turn 0.25 m into 16 km. Each range is taken as
exact, so the scanner has to round toward closer, as the demo's does.

## The monitor
Call `Monitor.new` once, before the loop, since the monitor keeps its setup's lists on the heap. It
fails with a `Refusal` that says what's wrong if no well-formed frame has those ends, the limits
don't match the sectors in number, a stop limit is under 1, a slow limit is under its stop limit,
the margin is negative, or the count or timeout is under 1.

**A setup that's accepted can still hold the robot forever,** since the monitor doesn't know your
scanner:
- **The timeout must cover the longest normal gap between frames.** After a longer gap the verdict
  is stop, `late`, and the count starts again. If every gap is longer, each clear frame gives stop,
  `holding`. With a count of 1, the robot stops and starts instead.
- **Each limit plus the margin must be within the scanner's reach,** which in this format is at most
  65,504,000 mm. Otherwise every clear frame gives stop, `holding`, or at best slow, `holding` if
  only a slow limit is too far. If a limit is out of reach even without the margin, clear frames can
  give `near` instead.

Give `observe` each frame's bytes, with **the time that it arrived** by your own clock, and ask for
the `verdict` at the present time. The monitor only knows a frame's age by the time that you give.
If you time a frame when it's taken from the queue, then after a stall an old frame looks fresh, and
can give go. Copies of one frame should still share a time, so give each the time that the first one
arrived. Drop a copy that comes after a newer frame, since its time would give stop, `clock`.

**Your clock must never stick, wrap or be set back.** The times alone can't show that, so a dead
scanner can give go: for as long as the clock sticks, or each time that it comes back to the latest
frame's time. Widen a narrow counter, such as 16 or 32 bits of milliseconds, before you use it. Keep
an Int, read the counter more often than it wraps, and each time add the wrapping difference from
the reading before, as in `now += Int(reading -% previous)`.

**Give any waiting frames before asking,** or you may get a late stop that they then undo. Read the
present time after you've taken them from the queue, since a question that's timed before the latest
frame gets stop. Asking changes nothing, so a late stop isn't remembered. From strictest to loosest
the verdict is stop, slow or go, and `pace()` gives that without the reason.

1. A frame calls for stop if any sector's distance is under its stop limit, else slow if any is
   under its slow limit, else go. Its *cautious call* is the same, with the margin added to every
   limit.
2. Both calls are stop if the frame is rejected, has other sector ends than expected, or is timed
   earlier than the frame before it. Later times are still measured from such a frame.
3. A call stricter than the verdict becomes the verdict at once.
4. Otherwise, the verdict eases to the strictest cautious call of the last *count* frames, if that's
   looser. With fewer frames than that, it doesn't ease.
5. The verdict starts as stop. It's stop when asked for more than the timeout after the latest
   frame, or before that frame's time.
6. A frame that comes more than the timeout after the one before finds the monitor as new, and
   counts as its first.
7. A frame that's timed exactly the same as the one before is a *repeat*, and any number may follow
   a frame. Frames in a row that share a time count as one frame. Its call is the strictest of their
   calls, and its cautious call the strictest of their cautious calls. After each of them, the
   verdict is what that one frame, so far, would have given. So a repeat can take back an easing
   that was given at its own time.

So if your link delivers a frame twice in a row, and both copies have the same time, the second
changes nothing. Only the time makes a repeat, and a copy that's timed a millisecond later is a new
frame. A repeat that shows an obstacle or is rejected starts the count again, so a cable that
delivers damaged copies keeps the robot stopped.

Stop and slow hold the first `Reason` that applies, which you can match on or print. Sectors and
beams are numbered from 0, within the frame. Of the frames that share the latest time, the first
that calls for the verdict gives the reason, and counts here as the latest frame.

| Reason | When |
|-|-|
| `no_frame_yet` | The monitor hasn't been given a frame |
| `late` | The latest frame is more than the timeout old |
| `clock` | The question is timed before the latest frame, or that frame earlier than the one before |
| `rejected(rejection)` | The latest frame was rejected |
| `other_layout` | The latest frame has other sector ends |
| `blind(sector, beam)` | The lowest sector that calls for this verdict has a NaN, infinite or dropped beam, and this is its first |
| `near(sector, distance)` | That sector has no such beam |
| `holding` | Every frame at the latest time calls for something looser |

## Plain decoding
`decode` needs no setup, and accepts any layout of sectors.

```stet
fn may_drive(frame: [u8]) -> Bool {
  claim never allocates
  claim never frees

  // A rejected frame says nothing about what's out there, so the robot has to stop.
  distances = scanframe.decode(frame) catch _ { return false }
  distances.millimeters().all(distance => distance >= 500)
}

expect scanframe.decode(sample).millimeters() == [1000, 2000]
expect may_drive(sample) and not may_drive(sample[..12])
```

`decode` returns a `Distances`, or fails with a `Rejection` that says what was wrong. A `Distances`
is a plain value of about 1 KB, which you can keep after the frame's buffer is reused. It has no
timestamp, so a controller that keeps one has to drop it when a frame is rejected or late.

## The frame
Numbers are little-endian, and there's no padding or checksum.

| Bytes | Field |
|-|-|
| 2 | The number of beams |
| 1 | The number of sectors |
| 2 per sector | The sector's end, which is the number of the first beam after it |
| 2 per beam | The range in meters, as an IEEE 754 half-precision float. The sign bit marks a dropped beam |

The first sector starts at beam 0, and each of the others where the one before it ends. A frame is
well formed if it has at least one sector, every sector has at least one beam, the last sector ends
at the number of beams, and its length is exactly what the table gives.

## What's proved
For any bytes that `decode` is given:
- It accepts every well-formed frame, with one distance for each sector, and rejects all others.
- A `Rejection` names a fault that the frame really has, with the right numbers. If there are
  several, it names the first of these: the header's size, its sectors in order, its beam count,
  and the frame's length.
- A sector's distance is no greater than the exact range of any of its beams, and is less than a
  millimeter short of the nearest. A NaN, infinite or dropped beam makes it zero.
- So for any limit in whole millimeters, a sector's distance reaches it exactly when all of that
  sector's beams do. Neither rounding nor another sector's beams can change that answer.
- No beam is left out: whatever a beam sees, some sector reports something at least as close.
- Decoding two beams at a time gives the same minimum as decoding one at a time. So does decoding 8
  or 16 at a time, which is what it does in sectors that are wide enough.
- It never panics or loops forever, and nor does reading the distances.
- Neither decoding nor reading the distances allocates or frees.

For a monitor, with any setup, bytes and times:
- A setup is accepted exactly when it has 1 to 255 ends that rise from at least 1 to at most 65,535,
  and none of the other faults listed under "The monitor". A `Refusal` names a fault that the setup
  really has.
- The verdict follows the seven rules under "The monitor", and its reason is the first that applies,
  with the right numbers. It's never `holding` if a frame at the latest time calls for the verdict.
- The verdict is stop unless the latest frame is fresh, well formed and of the expected layout. It's
  never slow or go if one of that frame's beams is blind or under its stop limit, and never go if
  one is under its slow limit. That holds even if the frame is a repeat.
- If no frame is timed earlier than the one before, the verdict eases when every frame at the last
  *count* times, repeats included and with no late gap, allows it by the margin, and never sooner.
- Once all the frames that share a time have been given, the order that they came in makes no
  difference to stop, slow or go, then or later. It can change the reason.
- Giving the same frame again at the same time changes no verdict or reason, then or later, provided
  that no frame with another time came in between.
- Whatever a repeat's bytes, and whatever frames follow, the verdict is never looser than it would
  have been without that repeat.
- Giving a frame and asking never allocate, free, panic or loop forever.

What the proofs don't cover:
- **Your clock.** A frame is fresh or late only by the times that you give. If your clock sticks,
  wraps or is set back, it can be go even though the scanner has gone quiet. A frame that waited in
  a queue is as fresh as the time that you give it.
- **The scanner and the link.** Each range is taken as exact, so a scanner that rounds up isn't
  noticed. Nor is an old frame or a damaged range. If a damaged sector end leaves the frame well
  formed, a monitor notices it, but `decode` doesn't.
- **Your controller.** The proofs end at `millimeters()` or the verdict, and use of the heap is
  checked for this package, not for a program that imports it. To check yours, put
  `claim never allocates` and `claim never frees` on its control loop, as the examples above do.
  test/importer.sh checks those in a project of their own. Printing a `Rejection` or a `Verdict`
  does allocate.
- **The heap in a JavaScript build,** where its use isn't checked.
- **How long a call takes.**

The proofs assume the claims of Stet's standard library. None rests on a check at run time.

## What's only tested
- The proofs work out a range's value from its bits by their own formula. That it agrees with
  `half`'s floats, to the millimeter, is tested on all 65,536 bit patterns.
- That the work grows no faster than the number of beams and sectors. test/decode_work.sh tries frames of
  several shapes, with several patterns of ranges and with each kind of fault.
- That the monitor's work grows no faster either, and not at all with the count
  (test/monitor_work.sh).
- Which fault a `Refusal` names when a setup has several.
- That a `Distances` can be kept after the frame's buffer is reused.
- The text that a `Rejection`, a `Refusal` or a `Verdict` prints.
- That the demo controller picks the right speed, and stops for a blind beam or a rejected frame,
  and that its scanner rounds toward closer.
- The proofs are about the source. test/optimized.sh tests the optimized machine code, on every bit
  pattern and on the largest frames, but only for the processor that it's run on.

## Speed
On one core of a 2.1 GHz Xeon with AVX2, from bench/speed.stet:

| Sectors | Beams in each | To decode a frame | To give it to a monitor, and ask |
|-:|-:|-:|-:|
| 12 | 90 | 82 ns | 120 ns |
| 200 | 7 | 1.3 µs | 2.0 µs |
| 255 | 257 (the largest frame) | 3.1 µs | 4.2 µs |

To name a blind beam, the monitor reads that one sector again, a beam at a time. At worst, in a
single sector of 65,535 beams, that brings the time to about 30 µs.
