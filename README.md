# scanframe
This package tells a mobile robot whether to stop, slow or go. It reads a safety scanner's frames,
which hold a 16-bit float range for each beam, and group the beams into sectors.

It *decodes* a frame into the minimum distance in each sector, in whole millimeters. It always
rounds toward closer, and a beam that's NaN, infinite or dropped counts as zero. Its *monitor*
compares those distances with your limits, and gives a *verdict* of stop, slow or go. Neither
decoding nor using a monitor touches the heap, so both can run in a control loop.

## A first program
In an empty folder, make a project and add this package. Put the path of the package's folder in
place of `DIR`.

```sh
stet new . tool empty
stet add DIR robot/scanframe
```

Replace src/main.stet with this program. `cycle` is the control loop's body, for you to copy, and
`main` stands in for a scanner that sends two clear frames and then goes quiet.

```stet
import robot/scanframe { Monitor, Setup, Verdict }

// Distances are in millimeters, and times in milliseconds.
const setup = Setup {
  ends: [1, 3],
  stop_limits: [300, 500],
  slow_limits: [600, 1500],
  margin: 100,
  count: 2,
  timeout: 100,
}

// A frame that's waiting in the queue, and the time that it arrived.
data Arrival { frame: List<u8>, time: Int }

// One cycle of the control loop. Give any waiting frames before asking, and ask even if there are
// none, so that a quiet scanner is noticed. Read `now` after taking them from the queue.
fn cycle(edit monitor: Monitor, waiting: [Arrival], now: Int) -> Verdict {
  // However long a frame waited, its age runs from when it arrived to the present.
  claim if waiting.last() is some(newest) { monitor.latest_time() == newest.time }
  claim result == monitor.verdict(now)
  claim never allocates
  claim never frees

  for arrival in waiting { monitor.observe(arrival.frame, arrival.time) }
  monitor.verdict(now)
}

// Two sectors. One has a beam of 1 m, and the other has beams of 3 m and 2 m.
const sample: List<u8> = [3, 0, 2, 1, 0, 3, 0, 0x00, 0x3c, 0x00, 0x42, 0x00, 0x40]

fn main() {
  var monitor = Monitor.new(setup)
  (first, second) = (Arrival { frame: sample, time: 10 }, Arrival { frame: sample, time: 20 })
  Console.print("15 ms: {cycle(edit monitor, [first, first], 15)}")  // These count as one.
  Console.print("25 ms: {cycle(edit monitor, [second], 25)}")
  Console.print("121 ms: {cycle(edit monitor, [], 121)}")
}
```

Then run it.

```sh
stet run
```

The robot waits for its second clear frame, goes, and stops when that frame is over 100 ms old.

```text
15 ms: stop: holding until enough frames are clear
25 ms: go
121 ms: stop: the next frame is late
```

The `claim` lines never run. They're promises about `cycle`, which `stet prove` checks. For a longer
drive toward a wall, run `stet run examples/robot.stet` in this package's folder. Before you drive a
real robot, read "What you have to get right".

## How a verdict is reached
You give the monitor each frame and its time with `observe`, and ask for the `verdict`. From
strictest to loosest the verdict is stop, slow or go. It gets stricter at once, but it only *eases*,
or gets looser, once the way has been clear for a while. The limits, the margin, the count and the
timeout in these rules come from your `Setup`.

### The seven rules
1. A frame's *call* is stop if any sector's distance is under its stop limit, else slow if any is
   under its slow limit, else go. Its *cautious call* is the same, with the margin added to every
   limit.
2. Both calls are stop if the frame is rejected, has other sector ends than expected, or is timed
   earlier than the frame before it. Later times are still measured from such a frame.
3. Frames in a row that share a time make one *batch*, so a batch is usually a single frame. Each
   frame after its first is a *repeat*, and there may be any number. A batch's call is the strictest
   of its frames' calls, and its cautious call is the strictest of their cautious calls.
4. If a batch's call is stricter than the verdict before that batch, it becomes the verdict at once.
5. Otherwise, the verdict eases to the strictest cautious call of the last *count* batches, if
   that's looser. With fewer batches than that, it doesn't ease.
6. The verdict starts as stop. It's stop when asked for more than the timeout after the latest
   frame, or before that frame's time. Asking changes nothing, so a late stop isn't remembered.
7. A frame that comes more than the timeout after the one before starts the monitor afresh, as if
   it were the monitor's first.

After each frame, the verdict is what its batch, so far, would have given. So a repeat can take back
an easing that was given at its own time, and a repeat that's a true copy changes nothing. Only the
time makes a repeat, so a copy that's timed a millisecond later starts another batch.

### The reason
Stop and slow hold the first `Reason` that applies, which you can match on or print, and `pace()`
gives a verdict without its reason. Sectors and beams are numbered from 0, within the frame. In the
latest batch, the first frame that calls for the verdict gives the reason, and counts in this table
as the latest frame.

| Reason | When |
|-|-|
| `no_frame_yet` | The monitor hasn't been given a frame |
| `late` | The latest frame is more than the timeout old |
| `clock` | The question is timed before the latest frame, or that frame earlier than the one before |
| `rejected(rejection)` | The latest frame was rejected |
| `other_layout` | The latest frame has other sector ends |
| `blind(sector, beam)` | The lowest sector that calls for this verdict has a NaN, infinite or dropped beam, and this is its first |
| `near(sector, distance)` | That sector has no such beam |
| `holding` | Every frame in the latest batch calls for something looser |

## What you have to get right
The monitor only knows the setup, the bytes and the times that you give it. No proof covers whether
those are true of your robot.

### The setup
Call `Monitor.new` once, before the loop, since the monitor keeps its setup's lists on the heap. It
fails with a `Refusal` that says what's wrong if no well-formed frame has those ends, the limits
don't match the sectors in number, a stop limit is under 1, a slow limit is under its stop limit,
the margin is negative, or the count or timeout is under 1.

**A setup that's accepted can still hold the robot forever,** since the monitor doesn't know your
scanner:
- **The timeout must cover the longest normal gap between frames.** After a longer gap the verdict
  is stop, `late`, and the count starts again. If every gap is longer, each clear frame gives stop,
  `holding`. With a count of 1, the robot stops and starts instead.
- **Each limit plus the margin must be within the scanner's reach,** which in this format is at most
  65,504,000 mm. Otherwise every clear frame gives stop, `holding`, or at best slow, `holding` if
  only a slow limit is too far. If a limit is out of reach even without the margin, clear frames can
  give `near` instead.

### The clock
**Give each frame the time that it arrived** by your own clock, and ask at the present time. If you
time a frame when it's taken from the queue, then after a stall an old frame looks fresh, and can
give go.

**Give any waiting frames before asking,** or you may get a late stop that they then undo. Read the
present time after you've taken them from the queue, since a question that's timed before the latest
frame gets stop.

**Your clock must never stick, wrap or be set back.** The times alone can't show that, so a dead
scanner can give go: for as long as the clock sticks, or each time that it comes back to the latest
frame's time. Widen a narrow counter, such as 16 or 32 bits of milliseconds, before you use it. Keep
an Int, read the counter more often than it wraps, and each time add the wrapping difference from
the reading before, as in `now += Int(reading -% previous)`.

### The scanner and the link
**The scanner has to round toward closer,** as the demo's does. Each range is taken as exact, so a
scanner that rounds up isn't noticed.

**Damaged or replayed frames are the link's job.** A frame has no checksum or sequence number, so an
old one looks like any other, and one flipped bit can turn 0.25 m into 16 km. If a damaged sector
end leaves the frame well formed, a monitor notices it, but `decode` doesn't.

**Copies of one frame should share a time,** so give each the time that the first one arrived. Drop
a copy that comes after a newer frame, since its time would give stop, `clock`. A repeat that shows
an obstacle or is rejected starts the count again, so a cable that delivers damaged copies keeps the
robot stopped.

## Plain decoding
`decode` needs no setup, and accepts any layout of sectors. You can add the following code to the
program above, and check its two `expect` lines with `stet test`.

```stet
fn may_drive(frame: [u8]) -> Bool {
  claim never allocates
  claim never frees

  // A rejected frame says nothing about what's out there, so the robot has to stop.
  distances = scanframe.decode(frame) catch _ { return false }
  distances.millimeters().all(distance => distance >= 500)
}

expect scanframe.decode(sample).millimeters() == [1000, 2000]
expect may_drive(sample) and not may_drive(sample[..12])
```

`decode` returns a `Distances`, or fails with a `Rejection` that says what was wrong. A `Distances`
is a plain value of about 1 KB, which you can keep after the frame's buffer is reused. It has no
timestamp, so a controller that keeps one has to drop it when a frame is rejected or late.

## The frame
Numbers are little-endian, and there's no padding or checksum.

| Bytes | Field |
|-|-|
| 2 | The number of beams |
| 1 | The number of sectors |
| 2 per sector | The sector's end, which is the number of the first beam after it |
| 2 per beam | The range in meters, as an IEEE 754 half-precision float. The sign bit marks a dropped beam |

The first sector starts at beam 0, and each of the others where the one before it ends. A frame is
well formed if it has at least one sector, every sector has at least one beam, the last sector ends
at the number of beams, and its length is exactly what the table gives.

Any other frame is rejected. If it has several faults, the `Rejection` names the first of these: the
header's size, its sectors in order, its beam count, and the frame's length.

## What's proved
The parentheses name the functions that have the claims behind each line.

These hold for any bytes that `decode` is given:
- It accepts every well-formed frame, with one distance for each sector, and rejects all others. A
  `Rejection` names the first fault that the frame has, with the right numbers (`decode` in
  scanframe.stet).
- A sector's distance is no greater than the exact range of any of its beams, and is less than a
  millimeter short of the nearest (`decode`). A NaN, infinite or dropped beam makes it zero
  (`a_blind_beam_zeroes_its_sector` in proved/decoding.stet).
- So for any limit in whole millimeters, a sector's distance reaches it exactly when all of that
  sector's beams do. Neither rounding nor another sector's beams can change that answer
  (`a_sector_is_clear_when_its_beams_are` in proved/decoding.stet).
- No beam is left out: whatever a beam sees, some sector reports something at least as close
  (`no_obstacle_is_missed` and `a_blind_beam_is_never_clear` in proved/decoding.stet).
- Decoding two beams at a time gives the same minimum as decoding one at a time. So does decoding 8
  or 16 at a time, which is what it does in sectors that are wide enough (`two_at_a_time` and
  `many_at_a_time` in nearest.stet).
- Decoding and reading the distances never allocate, free, panic or loop forever (`decode` and
  `Distances.millimeters` in scanframe.stet).

These hold for a monitor, with any setup, bytes and times:
- A setup is accepted exactly when it has 1 to 255 ends that rise from at least 1 to at most 65,535,
  and none of the other faults listed under "The setup". A `Refusal` names a fault that the setup
  really has (`Monitor.new` in monitor.stet).
- The verdict follows the seven rules, and its reason is the first that applies, with the right
  numbers (`Monitor.observe` and `Monitor.verdict` in monitor.stet).
- The reason is never `holding` if a frame in the latest batch calls for the verdict
  (`Monitor.verdict`, and `holding_hides_nothing` in proved/repeats.stet).
- The verdict is stop unless the latest frame is fresh, well formed and of the expected layout. It's
  never slow or go if one of that frame's beams is blind or under its stop limit, and never go if
  one is under its slow limit. That holds even if the frame is a repeat (`it_only_moves_with_room`
  in proved/moving.stet).
- If no frame is timed earlier than the one before, the verdict eases when every frame in the last
  *count* batches, with no late gap, allows it by the margin, and never sooner (`it_eases_on_time`
  in proved/moving.stet).
- Once all of a batch's frames have been given, the order that they came in makes no difference to
  stop, slow or go, then or later. It can change the reason (`order_makes_no_difference` in
  proved/repeats.stet).
- Giving the same frame again at the same time changes no verdict or reason, then or later, provided
  that no frame with another time came in between (`a_copy_changes_nothing` in proved/repeats.stet).
- Whatever a repeat's bytes, and whatever frames follow, the verdict is never looser than it would
  have been without that repeat (`a_repeat_never_eases_it_sooner` in proved/repeats.stet).
- Giving a frame and asking never allocate, free, panic or loop forever (`Monitor.observe` and
  `Monitor.verdict` in monitor.stet).

The proofs assume the claims of Stet's standard library. None rests on a check at run time. Besides
"What you have to get right", they leave out these things:
- **Your controller.** The proofs end at `millimeters()` or the verdict, and use of the heap is
  checked for this package, not for a program that imports it. To check yours, put
  `claim never allocates` and `claim never frees` on its control loop, as the examples above do.
  test/importer.sh checks those in a project of their own. Printing a `Rejection` or a `Verdict`
  does allocate.
- **The heap in a JavaScript build.** Its use isn't checked there.
- **Time.** Nothing is proved about how long a call takes.

## What's only tested
- The proofs work out a range's value from its bits by their own formula. A test on all 65,536 bit
  patterns checks that it agrees with `half`'s floats, to the millimeter.
- Decoding's work grows no faster than the number of beams and sectors. test/decode_work.sh tries
  frames of several shapes, with several patterns of ranges and with each kind of fault.
- The monitor's work grows no faster either, and not at all with the count (test/monitor_work.sh).
- Tests check which fault a `Refusal` names when a setup has several.
- A `Distances` can be kept after the frame's buffer is reused.
- Tests check the text that a `Rejection`, a `Refusal` or a `Verdict` prints.
- The demo controller picks the right speed, and stops for a blind beam or a rejected frame, and its
  scanner rounds toward closer.
- The proofs are about the source. test/optimized.sh tests the optimized machine code, on every bit
  pattern and on the largest frames, but only for the processor that it's run on.

To check all of this, run `stet prove --thorough` and then `stet test --thorough --scripts` in this
package's folder.

## Speed
These times are from bench/speed.stet, on one core of a 2.1 GHz Xeon with AVX2.

| Sectors | Beams in each | To decode a frame | To give it to a monitor, and ask |
|-:|-:|-:|-:|
| 12 | 90 | 82 ns | 120 ns |
| 200 | 7 | 1.3 µs | 2.0 µs |
| 255 | 257 (the largest frame) | 3.1 µs | 4.2 µs |

To name a blind beam, the monitor reads that one sector again, a beam at a time. At worst, in a
single sector of 65,535 beams, that brings the time to about 30 µs.
