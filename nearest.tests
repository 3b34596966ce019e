fn bytes_of(ranges: [u16]) -> List<u8> {
  var bytes = List<u8>()
  for range in ranges { bytes.put_le16(range) }
  bytes
}

// Zero, a subnormal, 1 m, the farthest range, infinity, two NaNs, -0 and -1 m.
const edge_ranges: List<u16> = [0, 0x03ff, 0x3c00, 0x7bff, 0x7c00, 0x7c01, 0xffff, 0x8000, 0xbc00]

test "any three edge cases give the same minimum in pairs" {
  ranges = bytes_of([each(edge_ranges), each(edge_ranges), each(edge_ranges)])
  for size in [2, 4, 6] {
    expect two_at_a_time(ranges[..size]) == one_at_a_time(ranges[..size])
  }
}

test "one near or unusable beam is found wherever it is" {
  (bits, expected) = each((u16(0x3c00), 1000), (u16(0x7c00), 0), (u16(0xc400), 0))
  for beams in 1..=70 {
    for at in 0..beams {
      ranges = bytes_of(List.filled_by(beams, beam => if beam == at { bits } else { 0x4000 }))
      expect one_at_a_time(ranges) == expected
      expect two_at_a_time(ranges) == expected
      expect many_at_a_time(ranges) == expected
    }
  }
}
