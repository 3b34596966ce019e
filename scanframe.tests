import half { F16 }
import sim
import ./frames { frame_of, raw_frame }

fn meters(ranges: [F32]) -> List<u16> { ranges.map(range => F16.from_f32(range).bits()) }

// A sector's distance, from SPEC.md's words and half's floats.
fn model_distance(sector: [u16]) -> F64 {
  var least = F64.infinity()
  for bits in sector {
    beam = F64(F16.from_bits(bits).to_f32())
    least = min(least, if beam.is_finite() and beam > 0.0 { beam } else { 0.0 })
  }

  (least * 1000.0).floor()
}

fn agrees_with_model(sectors: [List<u16>]) -> Bool {
  decode(frame_of(sectors)).millimeters().map(distance => F64(distance))
    == sectors.map(sector => model_distance(sector))
}

// A sixth of all finite ranges are under a millimeter, so nearly any long sector of them would read
// zero. These start from a bound of the sector's own, and only about one sector in 8 has beams that
// are drawn from all the bit patterns.
fn any_sector(size: Size) -> List<u16> {
  bound = Sim.below(0x7c00)
  List.filled_by(size, _ => {
    if Sim.below(8 * size) == 0 { return u16(Sim.below(0x1_0000)) }
    u16(bound + Sim.below(0x7c00 - bound))
  })
}

test "the format, worked by hand" {
  // One sector has a beam of 1 m, and the other has beams of 3 m and 2 m.
  frame: List<u8> = [3, 0, 2, 1, 0, 3, 0, 0x00, 0x3c, 0x00, 0x42, 0x00, 0x40]
  expect decode(frame).millimeters() == [1000, 2000]
}

test "a minimum is rounded toward closer" {
  // The nearest 16-bit float to 0.1 is 0.09998.
  expect decode(frame_of([meters([5.0, 0.1, 0.1])])).millimeters() == [99]
}

test "a NaN, infinite or dropped beam zeroes its own sector, and no other" {
  unusable = each(F32.nan(), F32.infinity(), -F32.infinity(), -1.0, -0.0)
  frame = frame_of([meters([4.0, 3.0]), meters([2.0, unusable, 1.0]), meters([65_504.0])])
  expect decode(frame).millimeters() == [3000, 0, 65_504_000]
}

test "a bad frame gives no distances" {
  expect decode([]) fails :truncated_header
  expect decode(raw_frame(2, [1], meters([1.0, 2.0]))) fails :wrong_beam_count(2, 1)
  expect decode(raw_frame(2, [2], meters([1.0]))) fails :wrong_size(9, 7)
}

// This only compiles for a value that neither owns nor borrows memory.
fn keep<T: Plain>(take value: T) -> T { value }

test "distances can be kept after the frame's buffer is reused" {
  var buffer = frame_of([meters([1.0]), meters([2.0])])
  kept = keep(decode(buffer))
  buffer.copy_from(frame_of([meters([3.0]), meters([4.0])]))
  expect decode(buffer).millimeters() == [3000, 4000]
  expect kept.millimeters() == [1000, 2000]
}

// What's wrong with a frame that has these fields and this many bytes, in the order of README.md.
fn model_faults(beam_count: Int, ends: [Int], size: Int) -> List<Rejection> {
  var faults = List<Rejection>(), start = 0
  header_size = 3 + 2 * ends.size
  if size < header_size { faults.push(:truncated_header) }
  if ends.is_empty() { faults.push(:no_sectors) }
  for sector, end in ends {
    if end <= start { faults.push(:empty_sector(sector)) }
    start = end
  }

  if start != beam_count { faults.push(:wrong_beam_count(beam_count, start)) }
  full_size = header_size + 2 * beam_count
  if size != full_size { faults.push(:wrong_size(full_size, size)) }
  faults
}

test "every small header, at every length, is accepted or rejected for its first fault" {
  for beam_count in 0..4 {
    for sectors in 0..4 {
      // Each pair of bits is one sector's end.
      for choice in 0..1 << (2 * sectors) {
        ends = List.filled_by(sectors, sector => (choice >> (2 * sector)) & 3)
        padded = raw_frame(beam_count, ends, meters([1.0, 1.0, 1.0, 1.0]))
        for size in 0..=padded.size {
          if model_faults(beam_count, ends, size).first() is some(fault) {
            expect decode(padded[..size]) fails rejection and rejection == fault
          } else {
            expect decode(padded[..size]).millimeters() == List.filled(sectors, 1000)
          }
        }
      }
    }
  }
}

test "an overlong frame is rejected, even if its length is right in the low 16 bits" {
  extra = each(65_536, 1 << 20)
  frame = frame_of([meters([1.0])]) + List.filled(extra, u8(0))
  expect decode(frame) fails :wrong_size(7, actual) and actual == 7 + extra
}

test "generated frames agree with the model" (first_size: u8, other_sectors: u8) {
  sizes = [1 + Int(first_size)] + List.filled_by(other_sectors % 8, _ => 1 + Sim.below(40))
  expect agrees_with_model(sizes.map(size => any_sector(size)))
}

test "the largest frames agree with the model" {
  (sectors, size) = each((255, 257), (1, 65_535))
  expect agrees_with_model(List.filled_by(sectors, sector => {
    List.filled_by(size, beam => u16(0x3000 + 40 * sector + (beam * 7919 + 13) % 9001))
  }))
}

// The next two repeat what's proved, for test/optimized.sh to run on real vector instructions.

test "each of the 65,536 ranges is decoded, alone, in a pair and in both sizes of vector" {
  size = each(1, 2, 8, 16)
  for first in 0..65_536 by 128 {
    expect agrees_with_model(List.filled_by(128, sector => {
      List.filled_by(size, beam => u16(if beam == sector % size { first + sector } else { 0x7bff }))
    }))
  }
}

test "a beam counts in its own sector and no other, at any width and at an odd address" {
  (bits, expected) = each((u16(0x3c00), u32(1000)), (u16(0x7e00), u32(0)))
  for size in 1..=50 {
    for at in 0..3 * size {
      ranges = List.filled_by(3 * size, beam => if beam == at { bits } else { 0x4000 })
      frame = raw_frame(3 * size, [size, 2 * size, 3 * size], ranges)
      distances = List.filled_by(3, sector => if sector == at / size { expected } else { 2000 })
      expect decode(frame).millimeters() == distances

      shifted = concat([[0], frame])
      expect decode(shifted[1..]).millimeters() == distances
    }
  }
}
