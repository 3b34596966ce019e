// Builds frames for the other tests.

// A frame with exactly these fields, whether or not they agree.
pub fn raw_frame(beam_count: Int, ends: [Int], ranges: [u16]) -> List<u8> {
  var frame = List<u8>()
  frame.put_le16(u16(beam_count))
  frame.push(u8(ends.size))
  for end in ends { frame.put_le16(u16(end)) }
  for range in ranges { frame.put_le16(range) }
  frame
}

// A well-formed frame, from the bits of each sector's ranges.
pub fn frame_of(sectors: [List<u16>]) -> List<u8> {
  var ends = List<Int>(), ranges = List<u16>()
  for sector in sectors {
    ranges.extend(sector)
    ends.push(ranges.size)
  }

  raw_frame(ranges.size, ends, ranges)
}
