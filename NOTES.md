# Notes

## Open questions
None.

## Rules that must always hold
1. The robot is never told that it has more room than it has. A sector's distance is no greater
   than any of its beams, and rounding only ever moves it closer.
2. A beam that's NaN, infinite or dropped makes its sector read zero.
3. The robot isn't stopped for nothing. Every good frame is accepted, and a sector's distance is
   less than a millimeter short of its nearest beam.
4. A frame with an inconsistent header or the wrong length gives no distances at all, and no beam of
   an accepted frame is left out of the sectors.
5. Decoding two or more beams at a time gives the same distances as decoding one at a time.
6. Decoding never holds up the control loop: it doesn't allocate, free, panic or loop forever, and
   its work grows no faster than the number of beams and sectors.
7. A monitor's verdict is never looser than the latest frame's beams allow, and is stop unless that
   frame is fresh, well formed and of the expected layout. That holds even if the frame is a
   *repeat*, which is one that's timed exactly the same as the frame before it.
8. As time runs forward, the verdict eases when every frame at the last *count* times, repeats
   included and with no late gap, allows it by the margin, and never sooner.
9. Whatever the bytes, times and setup, giving a monitor a frame and asking for its verdict never
   allocate, free or crash, and their work doesn't grow with the count.
10. Giving a monitor the same frame again at the same time changes no verdict or reason, then or
    later.
11. A repeat never makes the verdict ease sooner than it would have without it.
12. Once all the frames that share a time have been given, the order that they came in makes no
    difference to stop, slow or go, then or later.
13. The control loops in README.md and the demo, which users copy, give each frame the time that it
    arrived, and ask at the present time.

## Other rules
- If a frame has several faults, the rejection names one. The header's size is checked first, then
  its sectors in order, then its beam count, and last the frame's length.
- Every negative range, and -0, has the sign bit, so it's a dropped beam.
- If a setup has several faults, the refusal names one. The ends are checked first, then the number
  of stop limits and of slow limits, each sector's two limits in order, the margin, the count, and
  last the timeout.
- A time can be any Int, and nothing but the ends has an upper limit.
- A repeat isn't a clock fault, and any number may follow a frame. A frame that's timed earlier than
  the one before still is, and a repeat of it leaves that stop in place.
- A frame that's timed even a millisecond later is a new frame, whatever its bytes.
