// Finds the nearest beam in one sector, from the bytes of its ranges.

import half { F16 }
import ./range { Millimeters, millimeters }

must not panic

// The distance that one of the beams counts as.
pub spec fn distance_at(ranges: [u8], beam: Int) -> Int {
  require 0 <= beam < ranges.size / 2

  millimeters(F16.from_bits(ranges.load_le16(2 * beam)))
}

// The plain version, which decodes one beam at a time.
pub fn one_at_a_time(ranges: [u8]) -> Millimeters {
  require ranges.size >= 2

  claim every beam in 0..ranges.size / 2 { result <= distance_at(ranges, beam) }
  claim any beam in 0..ranges.size / 2 { result == distance_at(ranges, beam) }

  var nearest: Millimeters = range.farthest
  for beam in 0..ranges.size / 2 {
    invariant every done in 0..beam { nearest <= distance_at(ranges, done) }
    invariant if beam == 0 {
      nearest == range.farthest
    } else {
      any done in 0..beam { nearest == distance_at(ranges, done) }
    }

    nearest = min(nearest, millimeters(F16.from_bits(ranges.load_le16(2 * beam))))
  }

  nearest
}
