// What a frame calls for by itself, and what frames that share a time call for together.

import ./layout { ends_at, is_well_formed, range_of, sector_count, sector_end, sector_start }
import ./nearest
import ./range { Millimeters, is_no_farther, is_unusable }
import ./scanframe { decode, is_minimum }
import ./setup { Setup, is_valid }
import ./verdict { Pace, Reason, Verdict }

must not panic

// A call is the pace that a frame allows, and its cautious call is the same with the margin added
// to every limit. The call is kept with its reason, which the verdict may have to give.
pub data Calls { call_with_reason: Verdict, cautious_call: Pace }

pub inline fn Calls.call(self) -> Pace { @call_with_reason.pace() }

// Takes in the calls of another frame at the same time. On a tie, the first frame's reason stays.
pub fn Calls.join(edit self, other: Calls) {
  if not other.call().allows(@call()) { @call_with_reason = other.call_with_reason }
  if not other.cautious_call.allows(@cautious_call) { @cautious_call = other.cautious_call }
}

// The calls of a frame that can't be trusted.
pub fn both_stop(reason: Reason) -> Calls {
  Calls { call_with_reason: :stop(reason), cautious_call: :stop }
}

pub fn of_frame(setup: Setup, frame: [u8]) -> Calls {
  proved require is_valid(setup)

  claim result.call() == call_of(setup, frame, 0)
  claim result.cautious_call == call_of(setup, frame, setup.margin)
  claim has_right_reason(result.call_with_reason, setup, frame)

  decoded = decode(frame) catch rejection { return both_stop(:rejected(rejection)) }
  if not layout.has_ends(frame, setup.ends) { return both_stop(:other_layout) }

  distances = decoded.millimeters()

  proof distances_settle(frame, distances, setup.stop_limits, setup.margin)
  proof distances_settle(frame, distances, setup.slow_limits, setup.margin)

  Calls {
    call_with_reason: call_with_reason(setup, frame, distances),
    cautious_call: cautious_call(setup, distances),
  }
}

fn call_with_reason(setup: Setup, frame: [u8], distances: [Millimeters]) -> Verdict {
  proved require is_valid(setup), is_expected(setup, frame), distances.size == setup.ends.size
  proved require every sector, distance in distances { is_minimum(distance, frame, sector) }

  claim result.pace() == call_of(setup, frame, 0)
  claim has_right_reason(result, setup, frame)

  proof distances_settle(frame, distances, setup.stop_limits, 0)
  proof distances_settle(frame, distances, setup.slow_limits, 0)

  if first_under(distances, setup.stop_limits, 0) is some(sector) {
    return :stop(blind_or_near(frame, sector, distances[sector]))
  }

  // A blind sector reads zero, which is under any stop limit, so none of these is blind.
  sector = first_under(distances, setup.slow_limits, 0) else return :go
  :slow(:near(sector, distances[sector]))
}

fn cautious_call(setup: Setup, distances: [Millimeters]) -> Pace {
  proved require is_valid(setup), distances.size == setup.ends.size

  spec may_slow = all_reach(distances, setup.stop_limits, setup.margin)
  spec may_go = may_slow and all_reach(distances, setup.slow_limits, setup.margin)
  claim (result is not :stop) == may_slow and (result is :go) == may_go

  if first_under(distances, setup.stop_limits, setup.margin) is not none { return :stop }
  if first_under(distances, setup.slow_limits, setup.margin) is not none { :slow } else { :go }
}

// Returns the lowest sector whose distance is under its limit plus the margin.
fn first_under(distances: [Millimeters], limits: [Int], margin: Int) -> Size? {
  require limits.size == distances.size, margin >= 0

  claim every lower in 0..(result else limits.size) { distances[lower] >= limits[lower] + margin }
  claim if result is some(sector) { distances[sector] < limits[sector] + margin }

  for sector, distance in distances {
    // The margin is on this side because adding it to a limit could overflow.
    if Int(distance) - margin < limits[sector] { return sector }
  }

  none
}

fn blind_or_near(frame: [u8], sector: Size, distance: Millimeters) -> Reason {
  proved require is_well_formed(frame), sector < sector_count(frame)
  proved require is_minimum(distance, frame, sector)

  claim describes_sector(result, frame, sector)

  // Only a sector that reads zero can be blind, so the others aren't read a second time.
  if distance == 0 and nearest.first_blind(layout.sector_ranges(frame, sector)) is some(beam) {
    return :blind(sector, layout.read_start(frame, sector) + beam)
  }

  :near(sector, distance)
}

// The calls as claims see them. These go by each beam's exact range, and not by decoded distances.
pub spec fn call_of(setup: Setup, frame: [u8], margin: Int) -> Pace {
  if not is_expected(setup, frame) or not clears(frame, setup.stop_limits, margin) { return :stop }
  if clears(frame, setup.slow_limits, margin) { :go } else { :slow }
}

pub spec fn is_expected(setup: Setup, frame: [u8]) -> Bool {
  is_well_formed(frame) and ends_at(frame, setup.ends)
}

spec fn clears(frame: [u8], limits: [Int], margin: Int) -> Bool {
  every sector, limit in limits { has_room(frame, sector, limit + margin) }
}

spec fn has_room(frame: [u8], sector: Int, room: Int) -> Bool {
  every beam in sector_start(frame, sector)..sector_end(frame, sector) {
    is_no_farther(room, range_of(frame, beam))
  }
}

// Whether a verdict's reason is the first that applies to the frame, with the right numbers.
pub spec fn has_right_reason(verdict: Verdict, setup: Setup, frame: [u8]) -> Bool {
  match verdict {
    :stop(:rejected(rejection)) => layout.is_first_fault(rejection, frame)
    :stop(:other_layout) => is_well_formed(frame) and not ends_at(frame, setup.ends)
    :stop(reason) => is_expected(setup, frame) and names_lowest(reason, frame, setup.stop_limits)
    :slow(reason) => is_expected(setup, frame) and names_lowest(reason, frame, setup.slow_limits)
    :go => true
  }
}

// Whether a reason describes the lowest sector that's under its limit.
spec fn names_lowest(reason: Reason, frame: [u8], limits: [Int]) -> Bool {
  (reason is :blind(sector, _) | :near(sector, _))
    and 0 <= sector < limits.size
    and (every lower in 0..sector { has_room(frame, lower, limits[lower]) })
    and not has_room(frame, sector, limits[sector])
    and describes_sector(reason, frame, sector)
}

spec fn describes_sector(reason: Reason, frame: [u8], sector: Int) -> Bool {
  (start, end) = (sector_start(frame, sector), sector_end(frame, sector))
  match reason {
    :blind(named, beam) => named == sector
      and start <= beam < end
      and is_unusable(range_of(frame, beam))
      and none_is_blind(frame, start, beam)
    :near(named, distance) =>
      named == sector and is_minimum(distance, frame, sector) and none_is_blind(frame, start, end)
    else => false
  }
}

spec fn none_is_blind(frame: [u8], start: Int, end: Int) -> Bool {
  every beam in start..end { not is_unusable(range_of(frame, beam)) }
}

spec fn all_reach(distances: [Millimeters], limits: [Int], margin: Int) -> Bool {
  require limits.size == distances.size

  every sector, limit in limits { distances[sector] >= limit + margin }
}

// Comparing a sector's distance with a limit is the same as comparing all of its beams.
proof fn distances_settle(frame: [u8], distances: [Millimeters], limits: [Int], margin: Int) {
  require limits.size == distances.size
  require every sector, distance in distances { is_minimum(distance, frame, sector) }

  claim clears(frame, limits, margin) == all_reach(distances, limits, margin)
  claim every sector, limit in limits {
    has_room(frame, sector, limit + margin) == (distances[sector] >= limit + margin)
  }
}
