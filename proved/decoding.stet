// The harms that decoding must never do. The first two say nothing of which sector a beam is in, so
// they'd catch a beam that fell between two.

import ../layout { beam_count, is_well_formed, range_of, sector_count, sector_end, sector_start }
import ../range { is_no_farther, is_unusable }
import ../scanframe { decode }

// Whatever any beam sees, some sector reports something at least as close.
pub proof fn no_obstacle_is_missed(frame: [u8], beam: Int) {
  require is_well_formed(frame), 0 <= beam < beam_count(frame)

  claim any distance in decode(frame).millimeters() {
    is_no_farther(distance, range_of(frame, beam))
  }

  is_in_a_sector(frame, beam, sector_count(frame))
}

// If the scanner is blind in any beam, some sector reports no room at all.
pub proof fn a_blind_beam_is_never_clear(frame: [u8], beam: Int) {
  require is_well_formed(frame), 0 <= beam < beam_count(frame), is_unusable(range_of(frame, beam))

  claim decode(frame).millimeters().has(0)

  no_obstacle_is_missed(frame, beam)
}

// The zero is in the blind beam's own direction.
pub proof fn a_blind_beam_zeroes_its_sector(frame: [u8], sector: Int, beam: Int) {
  require is_well_formed(frame), 0 <= sector < sector_count(frame)
  require sector_start(frame, sector) <= beam < sector_end(frame, sector)
  require is_unusable(range_of(frame, beam))

  claim decode(frame).millimeters()[sector] == 0
}

// A sector reports the room that a controller asks for exactly when all its beams see that much. So
// neither rounding nor a beam in another sector ever changes whether the robot may go that way.
pub proof fn a_sector_is_clear_when_its_beams_are(frame: [u8], sector: Int, room: Int) {
  require is_well_formed(frame), 0 <= sector < sector_count(frame)

  spec beams_are_clear = every beam in sector_start(frame, sector)..sector_end(frame, sector) {
    is_no_farther(room, range_of(frame, beam))
  }

  claim (decode(frame).millimeters()[sector] >= room) == beams_are_clear
}

// The sectors leave no gaps, so a beam that's before the end of the first few is in one of them.
proof fn is_in_a_sector(frame: [u8], beam: Int, sectors: Int) {
  require sectors >= 0, 0 <= beam < sector_start(frame, sectors)

  claim any sector in 0..sectors {
    sector_start(frame, sector) <= beam < sector_end(frame, sector)
  }

  if beam < sector_start(frame, sectors - 1) { is_in_a_sector(frame, beam, sectors - 1) }
}
