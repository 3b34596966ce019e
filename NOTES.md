# Notes

## Open questions
None.

## Rules that must always hold
1. The robot is never told that it has more room than it has. A sector's distance is no greater
   than any of its beams, and rounding only ever moves it closer.
2. A beam that's NaN, infinite or dropped makes its sector read zero.
3. The robot isn't stopped for nothing. Every good frame is accepted, and a sector's distance is
   less than a millimeter short of its nearest beam.
4. A frame with an inconsistent header or the wrong length gives no distances at all, and no beam of
   an accepted frame is left out of the sectors.
5. Decoding two or more beams at a time gives the same distances as decoding one at a time.
6. Decoding never holds up the control loop: it doesn't allocate, free, panic or loop forever, and
   its work grows no faster than the number of beams and sectors.
7. A monitor's verdict is never looser than the latest frame's beams allow, and is stop unless that
   frame is fresh, well formed and of the expected layout.
8. As time runs forward, the verdict eases when the last *count* frames, with no late gap, all allow
   it by the margin, and never sooner.
9. Whatever the bytes, times and setup, giving a monitor a frame and asking for its verdict never
   allocate, free or crash, and their work doesn't grow with the count.

## Other rules
- If a frame has several faults, the rejection names one. The header's size is checked first, then
  its sectors in order, then its beam count, and last the frame's length.
- Every negative range, and -0, has the sign bit, so it's a dropped beam.
- Ranges are taken as exact. Noticing a damaged or replayed frame is the link's job.
- Plain decoding accepts any layout of sectors. Only a monitor expects one.
- A monitor's setup is refused if no well-formed frame has its ends, its limits don't match the
  sectors in number, a stop limit is under 1, a slow limit is under its stop limit, the margin is
  negative, or the count or timeout is under 1.
- If a setup has several faults, the refusal names one. The ends are checked first, then the number
  of stop limits and of slow limits, each sector's two limits in order, the margin, the count, and
  last the timeout.
- A time can be any Int, and nothing but the ends has an upper limit. So a limit that no range can
  reach, with or without the margin, is accepted, and the verdict never eases past it.
- A frame calls for stop if any sector is under its stop limit, else slow if any is under its slow
  limit, else go. Its cautious call is the same, with the margin added to every limit.
- Both calls are stop if the frame is rejected, has other ends, or is timed no later than the frame
  before it. Later times are still measured from such a frame.
- A call stricter than the verdict becomes the verdict at once. Otherwise the verdict eases to the
  strictest cautious call of the last *count* frames, if there are that many and it's looser.
- The verdict starts as stop, and is stop when asked for more than the timeout after the latest
  frame, or before it. Asking changes nothing.
- A frame that comes more than the timeout after the one before finds the monitor as new.
- Stop and slow give the first reason that applies: no frame yet, late, clock, rejected, other
  layout, the lowest sector that calls for this verdict (blind, or else near), and holding.
- The demo's scanner rounds each range toward closer.
