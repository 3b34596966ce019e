// What one frame calls for, whatever came before it.

import ./layout
import ./nearest
import ./range { Millimeters }
import ./scanframe { decode }
import ./setup { Setup }
import ./verdict { Pace, Reason, Verdict }

must not panic

// The cautious call is the same as the plain one, with the margin added to every limit.
pub data Calls { plain: Verdict, cautious: Pace }

// The calls of a frame that can't be trusted.
pub fn both_stop(reason: Reason) -> Calls { Calls { plain: :stop(reason), cautious: :stop } }

pub fn of_frame(setup: Setup, frame: [u8]) -> Calls {
  decoded = decode(frame) catch rejection { return both_stop(:rejected(rejection)) }
  if not layout.has_ends(frame, setup.ends) { return both_stop(:other_layout) }

  distances = decoded.millimeters()
  if first_under(distances, setup.stop_limits, 0) is some(sector) {
    return both_stop(blind_or_near(frame, sector, distances[sector]))
  }

  // A blind sector reads zero, which is under any stop limit, so none of these is blind.
  plain: Verdict = match first_under(distances, setup.slow_limits, 0) {
    some(sector) => :slow(:near(sector, distances[sector]))
    none => :go
  }

  Calls { plain, cautious: cautious_call(setup, distances) }
}

fn cautious_call(setup: Setup, distances: [Millimeters]) -> Pace {
  if first_under(distances, setup.stop_limits, setup.margin) is not none { return :stop }
  if first_under(distances, setup.slow_limits, setup.margin) is not none { :slow } else { :go }
}

// Returns the lowest sector whose distance is under its limit plus the margin.
fn first_under(distances: [Millimeters], limits: [Int], margin: Int) -> Size? {
  for sector, distance in distances {
    // The margin is on this side because adding it to a limit could overflow.
    if Int(distance) - margin < limits[sector] { return sector }
  }

  none
}

fn blind_or_near(frame: [u8], sector: Size, distance: Millimeters) -> Reason {
  // Only a sector that reads zero can be blind, so the others aren't read a second time.
  if distance == 0 and nearest.first_blind(layout.sector_ranges(frame, sector)) is some(beam) {
    return :blind(sector, layout.read_start(frame, sector) + beam)
  }

  :near(sector, distance)
}
