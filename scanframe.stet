// Decodes a safety scanner's frames into the minimum distance in each sector, and has a monitor
// that turns them into a verdict of stop, slow or go. The top of layout.stet describes a frame.

pub module

import ./layout {
  SectorCount, is_well_formed, max_sectors, range_of, sector_count, sector_end, sector_start,
}
import ./monitor
import ./nearest
import ./range { is_no_farther, is_under_a_millimeter_short }
import ./setup
import ./verdict

must not panic

pub type Millimeters = range.Millimeters
pub type Rejection = layout.Rejection

pub type Monitor = monitor.Monitor
pub type Setup = setup.Setup
pub type Refusal = setup.Refusal
pub type Verdict = verdict.Verdict
pub type Reason = verdict.Reason
pub type Pace = verdict.Pace

// One frame's minimum distances. It holds no heap memory, and doesn't borrow the frame.
pub type Distances { sectors: SectorCount, minimums: [Millimeters; max_sectors] }

// Returns each sector's minimum distance, in the frame's order. There's always at least one.
pub fn Distances.millimeters(self) -> [Millimeters] {
  claim result.size >= 1
  claim never allocates
  claim never frees
  claim never panics
  claim terminates

  @minimums[..@sectors]
}

// Checks a frame, and reduces it to the minimum distance in each sector. A sector with a beam
// that's NaN, infinite or dropped has a distance of zero.
pub simd fn decode(frame: [u8]) -> Distances fails Rejection {
  claim succeeds == is_well_formed(frame)
  claim if succeeds { result.millimeters().size == sector_count(frame) }
  claim if succeeds {
    every sector, distance in result.millimeters() { is_minimum(distance, frame, sector) }
  }

  claim if fails rejection { layout.is_first_fault(rejection, frame) }

  claim never allocates
  claim never frees
  claim never panics
  claim terminates

  var distances = Distances { sectors: layout.check(frame), minimums: [0; max_sectors] }
  for sector in 0..distances.sectors {
    invariant every done in 0..sector { is_minimum(distances.minimums[done], frame, done) }

    distances.minimums[sector] = nearest.many_at_a_time(layout.sector_ranges(frame, sector))
  }

  distances
}

// Whether a distance is no farther than any of a sector's beams, and less than a millimeter short
// of one of them.
pub spec fn is_minimum(distance: Int, frame: [u8], sector: Int) -> Bool {
  (start, end) = (sector_start(frame, sector), sector_end(frame, sector))
  (every beam in start..end { is_no_farther(distance, range_of(frame, beam)) })
    and any beam in start..end { is_under_a_millimeter_short(distance, range_of(frame, beam)) }
}
