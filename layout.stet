// Where things are in a frame, and which frames are rejected. Numbers are little-endian.
//
//   2 bytes              the number of beams
//   1 byte               the number of sectors, which is at least 1
//   2 bytes per sector   the sector's end, which is the number of the first beam after it
//   2 bytes per beam     the beam's range
//
// The first sector starts at beam 0, and each of the others where the one before it ends. Every
// sector has at least one beam, and the last one ends at the number of beams.

must not panic

// The most that the header's one byte can give.
pub const max_sectors = 255

// The size of the header's two counts.
const counts_size = 3

pub type SectorCount = Int where 1 <= it <= max_sectors

// Why a frame was rejected. Sizes are in bytes, and sectors are numbered from 0.
pub type Rejection =
  | truncated_header
  | no_sectors
  | empty_sector(Int)
  | wrong_beam_count(in_header: Int, in_sectors: Int)
  | wrong_size(expected: Int, actual: Int)

Rejection is Shown {
  fn text(self) -> Text {
    match self {
      :truncated_header => "the frame ends inside its header"
      :no_sectors => "the frame has no sectors"
      :empty_sector(sector) => "sector {sector} doesn't end after it starts"
      :wrong_beam_count(in_header, in_sectors) =>
        "the header's beam count is {in_header}, but its sectors cover {in_sectors}"
      :wrong_size(expected, actual) =>
        "the frame has {actual} bytes, but its header implies {expected}"
    }
  }
}

// The format as claims see it. These share nothing with the code below, and give 0 for what's past
// the end of the frame, so that they have a value for any bytes.
spec fn byte_at(frame: [u8], at: Int) -> Int { frame.get(at) else 0 }
spec fn number_at(frame: [u8], at: Int) -> Int { byte_at(frame, at) + 256 * byte_at(frame, at + 1) }

pub spec fn beam_count(frame: [u8]) -> Int { number_at(frame, 0) }
pub spec fn sector_count(frame: [u8]) -> Int { byte_at(frame, 2) }
pub spec fn sector_end(frame: [u8], sector: Int) -> Int { number_at(frame, 3 + 2 * sector) }

pub spec fn sector_start(frame: [u8], sector: Int) -> Int {
  if sector == 0 { 0 } else { sector_end(frame, sector - 1) }
}

// The bits of a beam's range.
pub spec fn range_of(frame: [u8], beam: Int) -> u16 {
  u16(number_at(frame, 3 + 2 * sector_count(frame) + 2 * beam))
}

pub spec fn is_well_formed(frame: [u8]) -> Bool {
  sectors = sector_count(frame)
  sectors >= 1
    and frame.size == 3 + 2 * sectors + 2 * beam_count(frame)
    and sector_end(frame, sectors - 1) == beam_count(frame)
    and every sector in 0..sectors { sector_start(frame, sector) < sector_end(frame, sector) }
}

pub spec fn ends_at(frame: [u8], ends: [Int]) -> Bool {
  sector_count(frame) == ends.size
    and every sector, end in ends { sector_end(frame, sector) == end }
}

// Whether a rejection names a fault that the frame has, with the right numbers, and the frame has
// none that's checked earlier. The order is the header's size, its sectors from the first, its beam
// count, and the frame's length.
pub spec fn is_first_fault(rejection: Rejection, frame: [u8]) -> Bool {
  (beams, sectors) = (beam_count(frame), sector_count(frame))
  covered = sector_end(frame, sectors - 1)
  has_header = frame.size >= 3 + 2 * sectors
  has_good_sectors = has_header and sectors >= 1 and none_is_empty_before(frame, sectors)

  match rejection {
    :truncated_header => not has_header
    :no_sectors => has_header and sectors == 0
    :empty_sector(sector) => has_header
      and 0 <= sector < sectors
      and none_is_empty_before(frame, sector)
      and sector_end(frame, sector) <= sector_start(frame, sector)
    :wrong_beam_count(in_header, in_sectors) =>
      has_good_sectors and covered != beams and in_header == beams and in_sectors == covered
    :wrong_size(expected, actual) => has_good_sectors
      and covered == beams
      and expected != actual
      and expected == 3 + 2 * sectors + 2 * beams
      and actual == frame.size
  }
}

spec fn none_is_empty_before(frame: [u8], sector: Int) -> Bool {
  every earlier in 0..sector { sector_start(frame, earlier) < sector_end(frame, earlier) }
}

proof fn ends_are_in_order(frame: [u8], earlier: Int, later: Int) {
  require is_well_formed(frame), 0 <= earlier <= later < sector_count(frame)
  claim sector_end(frame, earlier) <= sector_end(frame, later)

  if earlier < later { ends_are_in_order(frame, earlier, later - 1) }
}

// Checks a frame's header and length, and returns its number of sectors.
pub inline fn check(frame: [u8]) -> SectorCount fails Rejection {
  claim succeeds == is_well_formed(frame)
  claim if succeeds { result == sector_count(frame) }
  claim if fails rejection { is_first_fault(rejection, frame) }

  if frame.size < counts_size { fail :truncated_header }
  beams = Int(frame.load_le16(0))
  sectors = SectorCount.of(frame[2]) else fail :no_sectors
  if frame.size < header_size(sectors) { fail :truncated_header }

  var covered = 0
  for sector in 0..sectors {
    end = read_end(frame, sector)
    if end <= covered { fail :empty_sector(sector) }
    covered = end
  }

  if covered != beams { fail :wrong_beam_count(beams, covered) }
  expected_size = header_size(sectors) + 2 * beams
  if frame.size != expected_size { fail :wrong_size(expected_size, frame.size) }
  sectors
}

// Returns the bytes of one sector's ranges.
pub inline fn sector_ranges(frame: [u8], sector: Size) -> [u8] {
  proved require is_well_formed(frame), sector < sector_count(frame)

  spec first = sector_start(frame, sector)
  claim result.size == 2 * (sector_end(frame, sector) - first)
  claim every i in 0..result.size / 2 { result.load_le16(2 * i) == range_of(frame, first + i) }

  proof ends_are_in_order(frame, sector, sector_count(frame) - 1)
  ranges_at = header_size(frame[2])
  frame[ranges_at + 2 * read_start(frame, sector)..ranges_at + 2 * read_end(frame, sector)]
}

// Whether a frame's sectors end exactly there.
pub fn has_ends(frame: [u8], ends: [Int]) -> Bool {
  proved require is_well_formed(frame)

  claim result == ends_at(frame, ends)

  if frame[2] != ends.size { return false }
  for sector, end in ends {
    if read_end(frame, sector) != end { return false }
  }

  true
}

inline fn header_size(sectors: SectorCount) -> Size { counts_size + 2 * sectors }

// Returns the number of a sector's first beam.
pub inline fn read_start(frame: [u8], sector: Size) -> Size {
  require counts_size + 2 * sector <= frame.size

  if sector == 0 { 0 } else { read_end(frame, sector - 1) }
}

inline fn read_end(frame: [u8], sector: Size) -> Size {
  require counts_size + 2 * sector + 2 <= frame.size

  frame.load_le16(counts_size + 2 * sector)
}
