# Notes

## Open questions
SPEC.md invents the scanner but doesn't give its frame, so these were decided here.

- **How is a dropped beam marked?** By the sign bit of its range. So every negative range, and -0,
  is a dropped beam and counts as zero. A beam that's missing from the frame altogether makes the
  length wrong, and the frame is rejected.
- **What are the units?** Ranges arrive in meters, and distances are reported in whole millimeters.
- **Is a frame with no sectors, or a sector with no beams, inconsistent?** Yes. Neither has a
  minimum, and a controller could mistake "nothing reported" for "nothing there".
- **Should a frame have a checksum or a sequence number?** SPEC.md names neither, so it has none,
  and noticing a damaged or old frame is left to the link. One flipped bit in a range can turn
  0.25 m into 16 km. One in a sector's end can leave the header consistent, so that an obstacle is
  reported in the next sector while its own reads clear.
- **Can the sectors change from one frame to the next?** Here each frame's own header decides, and
  a `Distances` doesn't say where its sectors end. So a controller that takes sector 1 to be "ahead"
  can't tell from it that a boundary has moved. If the layout is fixed, `decode` could be given it,
  and reject any other.
- **Does the scanner round its ranges toward closer?** Each range is taken as exact. If the scanner
  rounds to the nearest 16-bit float, as the demo's does, a wall at 499.9 mm arrives as 500 mm, and
  a range can be up to 1 part in 2,048 too far. The alternative is to take that off every range.

## Rules that must always hold
1. The robot is never told that it has more room than it has. A sector's distance is no greater
   than any of its beams, and rounding only ever moves it closer.
2. A beam that's NaN, infinite or dropped makes its sector read zero.
3. The robot isn't stopped for nothing. Every good frame is accepted, and a sector's distance is
   less than a millimeter short of its nearest beam.
4. A frame with an inconsistent header or the wrong length gives no distances at all, and no beam of
   an accepted frame is left out of the sectors.
5. Decoding two or more beams at a time gives the same distances as decoding one at a time.
6. Decoding never holds up the control loop: it doesn't allocate, free, panic or loop forever, and
   its work grows no faster than the number of beams and sectors.

## Other rules
- If a frame has several faults, the rejection names one. The header's size is checked first, then
  its sectors in order, then its beam count, and last the frame's length.
