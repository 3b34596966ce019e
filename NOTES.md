# Notes

## Open questions
1. **Is it right that a repeat can still slow or stop the robot?** The ticket on repeats says to
   pass over every frame that's timed the same as the one before, whatever its bytes. But two
   different frames can get the same time, as when a controller drains a queue. Open at 40 and then
   an obstacle at 499 mm at 40 would leave the verdict at go, which breaks rule 7. So rule 7 is
   kept: a repeat that calls for something stricter than the verdict becomes the verdict, with its
   own reason. That includes a copy that's rejected. Every other repeat is passed over, and a true
   copy always is.
2. **Should a repeat that shows an obstacle start the count again?** The ticket says that a repeat
   isn't one of the last *count* frames, so it doesn't. After the stop above, one open frame at 41
   gives go. Had the obstacle come first, it would take *count* of them.
3. **Should a clock that's stuck still stop the robot?** It used to, by the second frame. Now every
   frame is a repeat, and any number may follow, so go can last until a frame calls for less. The
   verdict can't ease or become late until the clock moves.

## Rules that must always hold
1. The robot is never told that it has more room than it has. A sector's distance is no greater
   than any of its beams, and rounding only ever moves it closer.
2. A beam that's NaN, infinite or dropped makes its sector read zero.
3. The robot isn't stopped for nothing. Every good frame is accepted, and a sector's distance is
   less than a millimeter short of its nearest beam.
4. A frame with an inconsistent header or the wrong length gives no distances at all, and no beam of
   an accepted frame is left out of the sectors.
5. Decoding two or more beams at a time gives the same distances as decoding one at a time.
6. Decoding never holds up the control loop: it doesn't allocate, free, panic or loop forever, and
   its work grows no faster than the number of beams and sectors.
7. A monitor's verdict is never looser than the latest frame's beams allow, and is stop unless that
   frame is fresh, well formed and of the expected layout. That holds even if the frame is a
   *repeat*, which is one that's timed exactly the same as the frame before it.
8. As time runs forward, the verdict eases when the last *count* frames, with no late gap, all allow
   it by the margin, and never sooner. A repeat isn't one of those frames, and never eases it.
9. Whatever the bytes, times and setup, giving a monitor a frame and asking for its verdict never
   allocate, free or crash, and their work doesn't grow with the count.
10. Giving a monitor the same frame again at the same time changes no verdict or reason, then or
    later.
11. A repeat never makes the verdict ease sooner than it would have without it.

## Other rules
- If a frame has several faults, the rejection names one. The header's size is checked first, then
  its sectors in order, then its beam count, and last the frame's length.
- Every negative range, and -0, has the sign bit, so it's a dropped beam.
- If a setup has several faults, the refusal names one. The ends are checked first, then the number
  of stop limits and of slow limits, each sector's two limits in order, the margin, the count, and
  last the timeout.
- A time can be any Int, and nothing but the ends has an upper limit. So a limit that no range can
  reach, with or without the margin, is accepted, and the verdict never eases past it.
- A repeat isn't a clock fault, and any number may follow a frame. A frame that's timed earlier than
  the one before still is, and a repeat of it leaves that stop in place.
- A frame that's timed even a millisecond later is a new frame, whatever its bytes.
