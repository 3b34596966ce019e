// What a monitor is set up with, and which setups are refused.

import ./layout { max_sectors }

must not panic

// The most that a frame's two bytes can give.
const max_end = 65_535

// Distances are in millimeters. Each list has an item for each sector, in the frame's order.
pub data Setup {
  // Where each sector is expected to end, as in a frame's header.
  ends: List<Int>,

  // A sector whose distance is under one of its limits calls for stop, or for slow.
  stop_limits: List<Int>,
  slow_limits: List<Int>,

  // The verdict only eases once every frame at the last `count` times has cleared the limits by
  // `margin`. So each limit plus the margin must be within the scanner's reach, or it holds
  // forever.
  margin: Int,
  count: Int,

  // How many milliseconds a frame stays fresh for. It must cover the longest normal gap between
  // two.
  timeout: Int,
}

// Why a setup was refused. Sectors are numbered from 0.
pub type Refusal =
  | wrong_sector_count(sectors: Int)
  | empty_sector(sector: Int)
  | end_too_large(sector: Int)
  | wrong_stop_limit_count(sectors: Int, limits: Int)
  | wrong_slow_limit_count(sectors: Int, limits: Int)
  | stop_limit_under_one(sector: Int)
  | slow_limit_under_stop_limit(sector: Int)
  | negative_margin
  | count_under_one
  | timeout_under_one

Refusal is Shown {
  fn text(self) -> Text {
    match self {
      :wrong_sector_count(sectors) => "there are {sectors} ends, but a frame has 1 to {max_sectors}"
      :empty_sector(sector) => "sector {sector} doesn't end after it starts"
      :end_too_large(sector) =>
        "sector {sector} ends past the {max_end} beams that a frame can have"
      :wrong_stop_limit_count(sectors, limits) =>
        "the number of stop limits is {limits}, but the number of sectors is {sectors}"
      :wrong_slow_limit_count(sectors, limits) =>
        "the number of slow limits is {limits}, but the number of sectors is {sectors}"
      :stop_limit_under_one(sector) => "sector {sector}'s stop limit is under 1"
      :slow_limit_under_stop_limit(sector) => "sector {sector}'s slow limit is under its stop limit"
      :negative_margin => "the margin is negative"
      :count_under_one => "the count is under 1"
      :timeout_under_one => "the timeout is under 1"
    }
  }
}

// The rules as claims see them, which share nothing with `check`.
pub spec fn is_valid(setup: Setup) -> Bool {
  sectors = setup.ends.size
  1 <= sectors <= 255
    and (every sector in 0..sectors { start_of(setup, sector) < setup.ends[sector] <= 65_535 })
    and setup.stop_limits.size == sectors
    and setup.slow_limits.size == sectors
    and (every sector in 0..sectors { 1 <= setup.stop_limits[sector] <= setup.slow_limits[sector] })
    and setup.margin >= 0
    and setup.count >= 1
    and setup.timeout >= 1
}

// Whether a refusal names a fault that the setup has, with the right numbers.
pub spec fn is_fault(refusal: Refusal, setup: Setup) -> Bool {
  (ends, stops, slows) = (setup.ends, setup.stop_limits, setup.slow_limits)
  match refusal {
    :wrong_sector_count(sectors) => sectors == ends.size and (sectors == 0 or sectors > 255)
    :empty_sector(sector) => ends.get(sector) is some(end) and end <= start_of(setup, sector)
    :end_too_large(sector) => ends.get(sector) is some(end) and end > 65_535
    :wrong_stop_limit_count(sectors, limits) =>
      sectors == ends.size and limits == stops.size and limits != sectors
    :wrong_slow_limit_count(sectors, limits) =>
      sectors == ends.size and limits == slows.size and limits != sectors
    :stop_limit_under_one(sector) => stops.get(sector) is some(stop) and stop < 1
    :slow_limit_under_stop_limit(sector) =>
      stops.get(sector) is some(stop) and slows.get(sector) is some(slow) and slow < stop
    :negative_margin => setup.margin < 0
    :count_under_one => setup.count < 1
    :timeout_under_one => setup.timeout < 1
  }
}

spec fn start_of(setup: Setup, sector: Int) -> Int { setup.ends.get(sector - 1) else 0 }

// Fails with the setup's first fault, if it has any.
pub fn check(setup: Setup) fails Refusal {
  claim succeeds == is_valid(setup)
  claim if fails refusal { is_fault(refusal, setup) }

  sectors = setup.ends.size
  if not (1 <= sectors <= max_sectors) { fail :wrong_sector_count(sectors) }

  for sector, end in setup.ends {
    start = if sector == 0 { 0 } else { setup.ends[sector - 1] }
    if end <= start { fail :empty_sector(sector) }
    if end > max_end { fail :end_too_large(sector) }
  }

  (stops, slows) = (setup.stop_limits.size, setup.slow_limits.size)
  if stops != sectors { fail :wrong_stop_limit_count(sectors, stops) }
  if slows != sectors { fail :wrong_slow_limit_count(sectors, slows) }

  for sector, stop_limit in setup.stop_limits {
    if stop_limit < 1 { fail :stop_limit_under_one(sector) }
    if setup.slow_limits[sector] < stop_limit { fail :slow_limit_under_stop_limit(sector) }
  }

  if setup.margin < 0 { fail :negative_margin }
  if setup.count < 1 { fail :count_under_one }
  if setup.timeout < 1 { fail :timeout_under_one }
}
