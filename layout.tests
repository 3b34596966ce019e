import ./frames { raw_frame }

fn blank_frame(beam_count: Int, ends: [Int]) -> List<u8> {
  raw_frame(beam_count, ends, List.filled(beam_count, u16(0)))
}

test "the format, worked by hand" {
  expect check([3, 0, 2, 1, 0, 3, 0, 0x00, 0x3c, 0x00, 0x40, 0x00, 0x42]) == 2
}

test "the smallest and largest headers are accepted" {
  expect check(blank_frame(1, [1])) == 1
  expect check(blank_frame(65_535, List.filled_by(255, i => 257 * (i + 1)))) == 255
}

test "an inconsistent header is rejected" {
  expect check(blank_frame(each(0, 4), [])) fails :no_sectors
  expect check(blank_frame(0, [0])) fails :empty_sector(0)
  expect check(blank_frame(4, [2, 2, 4])) fails :empty_sector(1)
  expect check(blank_frame(4, [1, 9, 4])) fails :empty_sector(2)
  expect check(blank_frame(4, [1, 3])) fails :wrong_beam_count(4, 3)
  expect check(blank_frame(4, [1, 5])) fails :wrong_beam_count(4, 5)
}

test "a frame of any other length is rejected" {
  padded = blank_frame(4, [1, 4]) + [0, 0, 0]
  for size in 0..=padded.size {
    if size < 7 {
      expect check(padded[..size]) fails :truncated_header
    } else if size == 15 {
      expect check(padded[..size]) == 2
    } else {
      expect check(padded[..size]) fails :wrong_size(15, size)
    }
  }
}

test "of several faults, the first is named" {
  // These have no ranges, so each has the wrong length as well. Each line mends the fault that the
  // one above names, and keeps the rest.
  expect check(raw_frame(9, [0, 0, 0], [])[..8]) fails :truncated_header
  expect check(raw_frame(9, [0, 0, 0], [])) fails :empty_sector(0)
  expect check(raw_frame(9, [1, 0, 0], [])) fails :empty_sector(1)
  expect check(raw_frame(9, [1, 2, 0], [])) fails :empty_sector(2)
  expect check(raw_frame(9, [1, 2, 4], [])) fails :wrong_beam_count(9, 4)
  expect check(raw_frame(4, [1, 2, 4], [])) fails :wrong_size(17, 9)

  expect check(raw_frame(9, [], [])[..2]) fails :truncated_header
  expect check(raw_frame(9, [], [])) fails :no_sectors
}

test "a rejection's numbers are exact in the largest header" {
  var ends = List.filled_by(255, i => 257 * (i + 1))
  expect check(raw_frame(65_535, ends, [])[..512]) fails :truncated_header
  expect check(raw_frame(65_534, ends, [])) fails :wrong_beam_count(65_534, 65_535)
  expect check(raw_frame(65_535, ends, [])) fails :wrong_size(131_583, 513)

  ends[254] = ends[253]
  expect check(raw_frame(65_535, ends, [])) fails :empty_sector(254)
}

test "a rejection says what was wrong" {
  expect "{Rejection.truncated_header}" == "the frame ends inside its header"
  expect "{Rejection.no_sectors}" == "the frame has no sectors"
  expect "{Rejection.empty_sector(2)}" == "sector 2 doesn't end after it starts"
  expect "{Rejection.wrong_beam_count(4, 3)}"
    == "the header's beam count is 4, but its sectors cover 3"
  expect "{Rejection.wrong_size(15, 14)}" == "the frame has 14 bytes, but its header implies 15"
}
