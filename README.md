# scanframe
Decodes a safety scanner's frames of 16-bit float ranges into the minimum distance in each sector,
in whole millimeters. It always rounds toward closer, and a beam that's NaN, infinite or dropped
counts as zero. It never touches the heap, so it can run in a control loop.

## Using it
Add this folder to your project with `stet add DIR robot/scanframe`.

```stet
import robot/scanframe

fn may_drive(frame: [u8]) -> Bool {
  claim never allocates
  claim never frees

  // A rejected frame says nothing about what's out there, so the robot has to stop.
  distances = scanframe.decode(frame) catch _ { return false }
  distances.millimeters().all(distance => distance >= 500)
}

// Two sectors. One has a beam of 1 m, and the other has beams of 3 m and 2 m.
const sample: List<u8> = [3, 0, 2, 1, 0, 3, 0, 0x00, 0x3c, 0x00, 0x42, 0x00, 0x40]

expect scanframe.decode(sample).millimeters() == [1000, 2000]
expect may_drive(sample) and not may_drive(sample[..12])
```

`decode` returns a `Distances`, or fails with a `Rejection` that says what was wrong. A `Distances`
is a plain value of about 1 KB, which you can keep after the frame's buffer is reused. It has no
timestamp, so a controller that keeps one has to drop it when a frame is rejected or late.

examples/robot.stet is a small controller that picks a speed from each frame:

    stet build examples/robot.stet -o tmp/robot && tmp/robot

## The frame
Numbers are little-endian, and there's no padding or checksum.

| Bytes | Field |
|-|-|
| 2 | The number of beams |
| 1 | The number of sectors |
| 2 per sector | The sector's end, which is the number of the first beam after it |
| 2 per beam | The range in meters, as an IEEE 754 half-precision float. The sign bit marks a dropped beam |

The first sector starts at beam 0, and each of the others where the one before it ends. A frame is
well formed if it has at least one sector, every sector has at least one beam, the last sector ends
at the number of beams, and its length is exactly what the table gives.

## What's proved
For any bytes that `decode` is given:
- It accepts every well-formed frame, with one distance for each sector, and rejects all others.
- A `Rejection` names a fault that the frame really has, with the right numbers. If there are
  several, it names the first of these: the header's size, its sectors in order, its beam count,
  and the frame's length.
- A sector's distance is no greater than the exact range of any of its beams, and is less than a
  millimeter short of the nearest. A NaN, infinite or dropped beam makes it zero.
- So for any limit in whole millimeters, a sector's distance reaches it exactly when all of that
  sector's beams do. Neither rounding nor another sector's beams can change that answer.
- No beam is left out: whatever a beam sees, some sector reports something at least as close.
- Decoding two beams at a time gives the same minimum as decoding one at a time. So does decoding 8
  or 16 at a time, which is what it does in sectors that are wide enough.
- It never panics or loops forever, and nor does reading the distances.
- Neither decoding nor reading the distances allocates or frees. The compiler checks that for this
  package's own code, and not for JavaScript. To cover your control loop too, put
  `claim never allocates` and `claim never frees` on it, as the example above does, which
  test/importer.sh checks in a project of its own. Printing a `Rejection` does allocate.

The proofs start at the bytes and end at `millimeters()`. They take each range as exact, so any
rounding in the scanner isn't covered, and nor is what a controller does with the distances. An old
frame decodes like any other. So does one with a damaged range, or with a damaged sector end that
leaves it well formed. The proofs assume the claims of Stet's standard library, and say nothing
about time. None rests on a check at run time.

## What's only tested
- The proofs work out a range's value from its bits by their own formula. That it agrees with
  `half`'s floats, to the millimeter, is tested on all 65,536 bit patterns.
- That the work grows no faster than the number of beams and sectors. test/work.sh tries frames of
  several shapes, with several patterns of ranges and with each kind of fault.
- That a `Distances` can be kept after the frame's buffer is reused.
- The text that a `Rejection` prints.
- That the demo controller picks the right speed, and stops for a blind beam or a rejected frame.
- The proofs are about the source. test/optimized.sh tests the optimized machine code, on every bit
  pattern and on the largest frames, but only for the processor that it's run on.

## Speed
On one core of a 2.1 GHz Xeon with AVX2, from bench/speed.stet:

| Sectors | Beams in each | Time for a frame |
|-:|-:|-:|
| 12 | 90 | 82 ns |
| 200 | 7 | 1.3 µs |
| 255 | 257 (the largest frame) | 3.1 µs |
