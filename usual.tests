// The setup and the frames that most of the monitor's tests use.

import half { F16 }
import ./frames { raw_frame }
import ./setup { Setup }

pub const usual = Setup {
  ends: [2, 4, 6],
  stop_limits: [300, 500, 300],
  slow_limits: [600, 1500, 600],
  margin: 100,
  count: 3,
  timeout: 100,
}

pub const four_meters: u16 = 0x4400
pub const nan: u16 = 0x7e00
pub const infinite: u16 = 0x7c00
pub const dropped: u16 = 0xc400

// A range that decodes to this many millimeters. Over 2 m, there isn't one for every number.
pub fn mm(distance: Int) -> u16 {
  require 0 <= distance <= 2000

  F16.from_f64((F64(distance) + 0.5) / 1000.0).bits()
}

// A frame with the usual ends, and every beam at 4 m but for these pairs of a beam and its range.
pub fn open_but(changes: [(Int, u16)]) -> List<u8> {
  var ranges = [four_meters; 6]
  for (beam, bits) in changes { ranges[beam] = bits }
  raw_frame(6, usual.ends, ranges)
}

pub fn open() -> List<u8> { open_but([]) }
pub fn ahead(distance: Int) -> List<u8> { open_but([(2, mm(distance))]) }
pub fn blind() -> List<u8> { open_but([(2, nan)]) }

// An open frame without its last byte.
pub fn cut() -> List<u8> { copy open()[..20] }

// An open frame with other ends.
pub fn moved() -> List<u8> { raw_frame(6, [1, 4, 6], [four_meters; 6]) }
