// Finds the nearest beam in one sector, or its first blind one, from the bytes of its ranges.

import half { F16 }
import ./range { Millimeters, farthest_key, key_millimeters, key_of, millimeters }

must not panic

// The distance that one of the beams counts as.
pub spec fn distance_at(ranges: [u8], beam: Int) -> Int {
  require 0 <= beam < ranges.size / 2

  millimeters(F16.from_bits(ranges.load_le16(2 * beam)))
}

// The plain version, which decodes one beam at a time.
pub fn one_at_a_time(ranges: [u8]) -> Millimeters {
  require ranges.size >= 2

  claim every beam in 0..ranges.size / 2 { result <= distance_at(ranges, beam) }
  claim any beam in 0..ranges.size / 2 { result == distance_at(ranges, beam) }

  var nearest: Millimeters = range.farthest
  for beam in 0..ranges.size / 2 {
    invariant if beam == 0 {
      nearest == range.farthest
    } else {
      any done in 0..beam { nearest == distance_at(ranges, done) }
    }

    nearest = min(nearest, millimeters(F16.from_bits(ranges.load_le16(2 * beam))))
  }

  nearest
}

// Decodes two beams from each 32-bit load.
pub inline fn two_at_a_time(ranges: [u8]) -> Millimeters {
  require ranges.size >= 2

  claim same as one_at_a_time

  beams = ranges.size / 2
  var least = farthest_key
  for pair in 0..beams / 2 {
    invariant key_millimeters(least) == one_at_a_time.after(2 * pair).nearest

    both = ranges.load_le32(4 * pair)
    (first, second) = (key_of(u16.wrap(both)), key_of(u16(both >> 16)))

    // Taking the least key does what two passes of the plain loop do to the distance.
    proof range.keys_are_in_order(first, second)

    // The same goes for the pair and the beams before it.
    proof range.keys_are_in_order(least, min(first, second))
    least = min(least, min(first, second))
  }

  if beams % 2 == 1 {
    last = key_at(ranges, beams - 1)
    proof range.keys_are_in_order(least, last)
    least = min(least, last)
  }

  key_millimeters(least)
}

// Decodes a vector of beams at a time, or pairs if the sector is too narrow to fill one.
pub inline fn many_at_a_time(ranges: [u8]) -> Millimeters {
  require ranges.size >= 2

  claim same as one_at_a_time

  beams = ranges.size / 2
  if beams >= 16 { return key_millimeters(least_key<16>(ranges)) }
  if beams >= 8 { return key_millimeters(least_key<8>(ranges)) }
  two_at_a_time(ranges)
}

// Returns the least of the beams' keys. It starts with the sector's last full vector, so that no
// beams are left over at the end. That one may overlap another, which doesn't change a minimum.
inline fn least_key<lanes>(ranges: [u8]) -> u16 {
  require ranges.size / 2 >= lanes

  claim every beam in 0..ranges.size / 2 { result <= key_at(ranges, beam) }
  claim has_key(ranges, result)

  last = ranges.size / 2 - lanes
  var row = [farthest_key; lanes]
  for lane in 0..lanes { row[lane] = key_at(ranges, last + lane) }

  var at: Size = 0
  while at < last {
    invariant at % lanes == 0 and at < last + lanes

    // Each lane holds a real beam's key, which is no greater than any that the lane has seen.
    invariant every lane in 0..lanes {
      has_key(ranges, row[lane]) and row[lane] <= key_at(ranges, last + lane)
    }

    invariant every beam in 0..at { row[beam % lanes] <= key_at(ranges, beam) }

    for lane in 0..lanes { row[lane] = min(row[lane], key_at(ranges, at + lane)) }
    at += lanes
  }

  var least = farthest_key
  for lane in 0..lanes { least = min(least, row[lane]) }
  least
}

// Returns the first of the beams that's NaN, infinite or dropped.
pub fn first_blind(ranges: [u8]) -> Size? {
  for beam in 0..ranges.size / 2 {
    if ranges.load_le16(2 * beam) >= range.first_unusable { return beam }
  }

  none
}

spec fn has_key(ranges: [u8], key: u16) -> Bool {
  any beam in 0..ranges.size / 2 { key == key_at(ranges, beam) }
}

inline fn key_at(ranges: [u8], beam: Size) -> u16 {
  require beam < ranges.size / 2

  key_of(ranges.load_le16(2 * beam))
}
