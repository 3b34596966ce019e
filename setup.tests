import ./frames { raw_frame }
import ./usual { usual }

fn with_ends(ends: [Int]) -> Setup {
  limits = List.filled(ends.size, 500)
  Setup { ..usual, ends, stop_limits: limits, slow_limits: limits }
}

test "any one fault is refused" {
  expect check(usual) succeeds
  expect check(Setup { ..usual, ends: [2, 2, 6] }) fails :empty_sector(1)
  expect check(Setup { ..usual, stop_limits: [300, 500] }) fails :wrong_stop_limit_count(3, 2)
  expect check(Setup { ..usual, stop_limits: [1, 1, 1, 1] }) fails :wrong_stop_limit_count(3, 4)
  expect check(Setup { ..usual, slow_limits: [600, 1500] }) fails :wrong_slow_limit_count(3, 2)
  expect check(Setup { ..usual, slow_limits: [900; 4] }) fails :wrong_slow_limit_count(3, 4)
  expect check(Setup { ..usual, stop_limits: [300, 0, 300] }) fails :stop_limit_under_one(1)
  expect check(Setup { ..usual, slow_limits: [600, 499, 600] }) fails :slow_limit_under_stop_limit(
    1
  )
  expect check(Setup { ..usual, margin: -1 }) fails :negative_margin
  expect check(Setup { ..usual, count: 0 }) fails :count_under_one
  expect check(Setup { ..usual, timeout: 0 }) fails :timeout_under_one
}

test "the least and the greatest numbers are accepted" {
  n = each(1, Int.max_value())
  limits: List<Int> = [n, n, n]
  margin = each(0, Int.max_value())
  setup = Setup { ..usual, stop_limits: limits, slow_limits: limits, margin, count: n, timeout: n }
  expect check(setup) succeeds
}

test "ends that don't fit in a header are refused" {
  expect check(with_ends(List.filled_by(255, i => 257 * (i + 1)))) succeeds
  expect check(with_ends(List.filled_by(256, i => i + 1))) fails :wrong_sector_count(256)
  expect check(with_ends([2, each(65_536, 65_540, Int.max_value())])) fails :end_too_large(1)
  expect check(with_ends([each(-1, Int.min_value()), 4])) fails :empty_sector(0)
}

test "small ends are accepted exactly when a frame with them is" {
  ends = [each(0..4), each(0..4), each(0..4)][..each(0..=3)]
  beams = ends.last() else 0
  if layout.check(raw_frame(beams, ends, List.filled(beams, u16(0)))) succeeds {
    expect check(with_ends(ends)) succeeds
  } else {
    expect check(with_ends(ends)) fails :wrong_sector_count(0) | :empty_sector(_)
  }
}

test "of several faults, the first is named" {
  // Each step mends the fault that was just named, and keeps the rest.
  var setup = Setup { ends: [], stop_limits: [], slow_limits: [], margin: -1, count: 0, timeout: 0 }
  expect check(setup) fails :wrong_sector_count(0)
  setup.ends = [70_000, 2]
  expect check(setup) fails :end_too_large(0)
  setup.ends[0] = 2
  expect check(setup) fails :empty_sector(1)
  setup.ends[1] = 4
  expect check(setup) fails :wrong_stop_limit_count(2, 0)
  setup.stop_limits = [0, 0]
  expect check(setup) fails :wrong_slow_limit_count(2, 0)
  setup.slow_limits = [-1, 9]
  expect check(setup) fails :stop_limit_under_one(0)
  setup.stop_limits[0] = 9
  expect check(setup) fails :slow_limit_under_stop_limit(0)
  setup.slow_limits[0] = 9
  expect check(setup) fails :stop_limit_under_one(1)
  setup.stop_limits[1] = 9
  expect check(setup) fails :negative_margin
  setup.margin = 0
  expect check(setup) fails :count_under_one
}

test "a refusal says what was wrong" {
  expect "{Refusal.wrong_sector_count(0)}" == "there are 0 ends, but a frame has 1 to 255"
  expect "{Refusal.empty_sector(1)}" == "sector 1 doesn't end after it starts"
  expect "{Refusal.end_too_large(1)}" == "sector 1 ends past the 65535 beams that a frame can have"
  expect "{Refusal.wrong_stop_limit_count(3, 2)}"
    == "the number of stop limits is 2, but the number of sectors is 3"
  expect "{Refusal.wrong_slow_limit_count(3, 2)}"
    == "the number of slow limits is 2, but the number of sectors is 3"
  expect "{Refusal.stop_limit_under_one(1)}" == "sector 1's stop limit is under 1"
  expect "{Refusal.slow_limit_under_stop_limit(1)}"
    == "sector 1's slow limit is under its stop limit"
  expect "{Refusal.negative_margin}" == "the margin is negative"
  expect "{Refusal.count_under_one}" == "the count is under 1"
  expect "{Refusal.timeout_under_one}" == "the timeout is under 1"
}
