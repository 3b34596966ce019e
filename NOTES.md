# Notes

## Rules that must always hold
1. The robot is never told that it has more room than it has. A sector's distance is no greater
   than any of its beams, rounding only ever moves it closer, and a beam that's NaN, infinite or
   dropped makes it zero.
2. The robot isn't stopped for nothing. Every good frame is accepted, and a sector's distance is
   less than a millimeter short of its nearest beam.
3. A frame with an inconsistent header or the wrong length gives no distances at all, and no beam of
   an accepted frame is left out of the sectors.
4. Decoding two or more beams at a time gives the same distances as decoding one at a time.
5. Nothing holds up the control loop. Whatever the bytes, times and setup, decoding, giving a
   monitor a frame and asking for its verdict never allocate, free, panic or loop forever. Their
   work grows no faster than the number of beams and sectors, and not at all with the count.
6. A monitor's verdict is never looser than the latest frame's beams allow, and is stop unless that
   frame is fresh, well formed and of the expected layout. That holds even if the frame is a
   *repeat*, which is one that's timed exactly the same as the frame before it.
7. As time runs forward, the verdict eases when every frame at the last *count* times, repeats
   included and with no late gap, allows it by the margin, and never sooner.
8. A repeat never makes the verdict ease sooner than it would have without it, and one that's a copy
   of a frame at its time changes no verdict or reason, then or later. Once all the frames that
   share a time have been given, their order makes no difference to stop, slow or go, then or later.
9. The control loops in README.md and the demo, which users copy, give each frame the time that it
   arrived, and ask at the present time.

## Other rules
- Every negative range, and -0, has the sign bit, so it's a dropped beam.
- If a setup has several faults, the refusal names one. The ends are checked first, then the number
  of stop limits and of slow limits, each sector's two limits in order, the margin, the count, and
  last the timeout.
- A time can be any Int, and nothing but the ends has an upper limit.
- A repeat isn't a clock fault itself, but a repeat of a frame that was one leaves that stop in
  place, with its reason.
