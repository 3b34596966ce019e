// The monitor's rules, each under a heading of its own. usual.tests has the setup and the frames.

import ./frames { frame_of, raw_frame }
import ./scanframe { Reason, decode }
import ./usual {
  ahead, blind, cut, dropped, four_meters, infinite, mm, moved, nan, open, open_but, usual,
}

const stop_holding: Verdict = :stop(:holding)

// The reason that a `cut` frame gives.
const too_short: Reason = :rejected(:wrong_size(21, 20))

// Gives a frame, and asks at that frame's own time.
fn Monitor.see(edit self, frame: [u8], time: Int) -> Verdict {
  @observe(frame, time)
  @verdict(time)
}

fn Monitor.see_at_each(edit self, frame: [u8], times: [Int]) -> List<Verdict> {
  var verdicts = List<Verdict>()
  for time in times { verdicts.push(@see(frame, time)) }
  verdicts
}

// A monitor with the usual setup, which eased to go at 30, the time of its latest frame.
fn going() -> Monitor {
  var monitor = Monitor.new(usual)
  for time in [10, 20, 30] { monitor.observe(open(), time) }
  monitor
}

// A monitor that an obstacle stopped at 40, and that has had open frames at 50 and 60.
fn holding() -> Monitor {
  var monitor = going()
  monitor.observe(ahead(499), 40)
  for time in [50, 60] { monitor.observe(open(), time) }
  monitor
}

// --- Getting stricter. A stricter call becomes the verdict at once.

test "an obstacle slows and stops it at once" {
  var monitor = going()
  expect monitor.see(ahead(1500), 40) == :go
  expect monitor.see(ahead(1499), 50) == :slow(:near(1, 1499))
  expect monitor.see(ahead(500), 60) == :slow(:near(1, 500))
  expect monitor.see(ahead(499), 70) == :stop(:near(1, 499))
}

test "a rejected frame or another layout stops it" {
  var monitor = going()
  expect monitor.see(cut(), 40) == :stop(too_short)
  expect monitor.see_at_each(open(), [50, 60]) == [stop_holding, stop_holding]

  expect decode(moved()).millimeters() == [4000, 4000, 4000]
  expect monitor.see(moved(), 70) == :stop(:other_layout)
  expect monitor.see_at_each(open(), [80, 90, 100]) == [stop_holding, stop_holding, :go]
}

test "two frames that are joined into one are rejected, as they are by plain decoding" {
  joined = open() + open()
  var monitor = going()
  expect monitor.see(joined, 40) == :stop(:rejected(:wrong_size(21, 42)))
  expect decode(joined) fails :wrong_size(21, 42)
}

// --- Easing. It takes the count and the margin.

test "it starts at stop, and goes after three open frames" {
  var monitor = Monitor.new(usual)
  expect monitor.verdict(0) == :stop(:no_frame_yet)
  expect monitor.see_at_each(open(), [10, 20, 30]) == [stop_holding, stop_holding, :go]
}

test "after an obstacle stops it, it holds for the whole count" {
  var monitor = going()
  expect monitor.see(ahead(499), 40) == :stop(:near(1, 499))
  expect monitor.see_at_each(open(), [50, 60, 70]) == [stop_holding, stop_holding, :go]
}

test "it holds until three frames clear the limit by the margin" {
  var monitor = going()
  expect monitor.see(ahead(499), 40) == :stop(:near(1, 499))
  expect monitor.see_at_each(ahead(599), [50, 60, 70]) == List.filled(3, stop_holding)
  expect monitor.see(ahead(600), 80) == stop_holding
  expect monitor.see_at_each(open(), [90, 100, 110]) == [stop_holding, :slow(:holding), :go]
}

// --- Reasons. The first that applies is given.

test "a blind sector is told from a near obstacle" {
  var monitor = going()
  expect monitor.see(open_but([(2, 0), (3, nan), (5, dropped)]), 40) == :stop(:blind(1, 3))

  monitor = going()
  expect monitor.see(open_but([(0, mm(500)), (2, 0), (5, dropped)]), 40) == :stop(:near(1, 0))
}

test "a reason about time comes before one about the frame" {
  var monitor = going()
  expect monitor.see([], 40) == :stop(:rejected(:truncated_header))
  expect monitor.verdict(39) == :stop(:clock)
  expect monitor.verdict(141) == :stop(:late)
  expect monitor.see([], 39) == :stop(:clock)
}

// --- Late frames and questions.

test "a question that's late or early gets stop, and changes nothing" {
  monitor = going()
  expect monitor.verdict(131) == :stop(:late)
  expect monitor.verdict(29) == :stop(:clock)
  expect monitor.verdict(130) == :go
}

test "a late frame starts the monitor afresh, and one at the timeout doesn't" {
  var late = going(), just_in_time = going()
  expect late.see_at_each(open(), [131, 141, 151]) == [stop_holding, stop_holding, :go]
  expect just_in_time.see(open(), 130) == :go
}

test "after a late gap, even slow takes the whole count" {
  near = Verdict.slow(:near(1, 1000))
  var late = going(), just_in_time = going()
  expect late.see_at_each(ahead(1000), [131, 141, 151]) == [stop_holding, stop_holding, near]
  expect just_in_time.see_at_each(ahead(1000), [130, 141, 151]) == [near, near, near]
}

test "a dead scanner stays late if a 16-bit clock is widened as README.md says" {
  monitor = going()
  var now = 131, previous: u16 = 131
  for _ in 0..3 * 65_536 {
    expect monitor.verdict(now) == :stop(:late)
    reading = previous +% 1
    now += Int(reading -% previous)
    previous = reading
  }
}

// --- The clock. A time can be any Int, but one that goes back is a fault.

test "a frame that's timed earlier stops it, and later times are measured from that frame" {
  var monitor = going()
  expect monitor.see_at_each(open(), [29, 5]) == List.filled(2, Verdict.stop(:clock))
  expect monitor.verdict(106) == :stop(:late)
  expect monitor.see_at_each(open(), [15, 25, 35]) == [stop_holding, stop_holding, :go]
}

test "a copy that comes after a newer frame is a clock fault" {
  var monitor = going()
  expect monitor.see_at_each(open(), [40, 50, 40]) == [:go, :go, :stop(:clock)]
  expect monitor.see_at_each(open(), [60, 70, 80]) == [stop_holding, stop_holding, :go]
}

test "times can be negative" {
  var monitor = Monitor.new(usual)
  expect monitor.see_at_each(open(), [-30, -20, -10]) == [stop_holding, stop_holding, :go]
  expect monitor.verdict(90) == :go
  expect monitor.verdict(91) == :stop(:late)
  expect monitor.verdict(-11) == :stop(:clock)
}

test "times can be as far apart as two Ints can" {
  (least, most) = (Int.min_value(), Int.max_value())
  var monitor = Monitor.new(Setup { ..usual, count: 2, timeout: most })
  expect monitor.see_at_each(open(), [least, -1]) == [stop_holding, :go]
  expect monitor.verdict(most - 1) == :go
  expect monitor.verdict(most) == :stop(:late)
  expect monitor.see_at_each(open(), [most, least]) == [stop_holding, :stop(:clock)]
  expect monitor.verdict(most) == :stop(:late)
}

// --- Repeats add no time, to the count or to the timeout.

test "repeats don't count toward the first easing" {
  var monitor = Monitor.new(usual)
  expect monitor.see_at_each(open(), [0, 0, 0, 20, 20]) == List.filled(5, stop_holding)
  expect monitor.see(open(), 30) == :go
}

test "repeats don't count toward easing" {
  var monitor = going()
  expect monitor.see_at_each(ahead(1499), [40, 40]) == List.filled(2, Verdict.slow(:near(1, 1499)))
  expect monitor.see_at_each(open(), [50, 50, 60, 60]) == List.filled(4, Verdict.slow(:holding))
  expect monitor.see(open(), 70) == :go
}

test "repeats don't count after a late gap either" {
  var monitor = going()
  expect monitor.see_at_each(open(), [131, 131, 141, 141]) == List.filled(4, stop_holding)
  expect monitor.see(open(), 151) == :go
}

test "a repeat leaves go in place, and doesn't put off the timeout" {
  var monitor = going()
  expect monitor.see(open(), 30) == :go
  expect monitor.verdict(130) == :go
  expect monitor.verdict(131) == :stop(:late)
}

// --- A repeat that's no stricter than the verdict leaves a pace from an earlier time alone.

test "a looser repeat changes nothing, but the same bytes a millisecond later count" {
  var monitor = going()
  expect monitor.see(ahead(499), 40) == :stop(:near(1, 499))
  expect monitor.see_at_each(open(), [40, 40, 40]) == List.filled(3, Verdict.stop(:near(1, 499)))
  expect monitor.see_at_each(open(), [41, 42, 43]) == [stop_holding, stop_holding, :go]
}

test "a different repeat that's no stricter than the verdict leaves the pace as it was" {
  var monitor = going()
  expect monitor.see(open(), 35) == :go
  expect monitor.see(ahead(1500), 35) == :go
  expect monitor.see(ahead(1499), 40) == :slow(:near(1, 1499))
  expect monitor.see(ahead(500), 40) == :slow(:near(1, 1499))
  expect monitor.see(open(), 50) == :slow(:holding)
  expect monitor.see(ahead(500), 50) == :slow(:near(1, 500))
  expect monitor.see_at_each(open(), [60, 70, 80]) == [:slow(:holding), :slow(:holding), :go]
}

test "a repeat within the margin doesn't tighten it" {
  var monitor = going()
  expect monitor.see(open(), 40) == :go
  expect monitor.see(ahead(1550), 40) == :go
  expect monitor.see(open(), 50) == :go
}

// --- A stricter repeat becomes the verdict, and the count starts again.

test "a repeat that calls for something stricter becomes the verdict" {
  var monitor = going()
  expect monitor.see(ahead(1499), 30) == :slow(:near(1, 1499))
  expect monitor.see(ahead(499), 30) == :stop(:near(1, 499))
  expect monitor.see(open(), 30) == :stop(:near(1, 499))
}

test "a repeat stops it for any fault that a frame would, and it holds for the whole count" {
  (repeat, reason) = each(
    (ahead(499), Reason.near(1, 499)),
    (blind(), Reason.blind(1, 2)),
    (open_but([(3, nan)]), Reason.blind(1, 3)),
    (cut(), too_short),
    (moved(), Reason.other_layout),
    (raw_frame(6, [2, 3, 6], [four_meters; 6]), Reason.other_layout),
  )

  // It eases to go at 30, so at 40 it was already going.
  time = each(30, 40)
  var monitor = Monitor.new(usual)
  for earlier in 10..time by 10 { monitor.observe(open(), earlier) }
  expect monitor.see(open(), time) == :go
  expect monitor.see(repeat, time) == :stop(reason)
  expect monitor.see_at_each(open(), [time + 1, time + 2, time + 3])
    == [stop_holding, stop_holding, :go]
}

test "after a repeat stops it, it holds for a count of 1,000 too" {
  var monitor = Monitor.new(Setup { ..usual, count: 1000 })
  for time in 1..1000 { monitor.observe(open(), time) }
  expect monitor.see(open(), 1000) == :go
  expect monitor.see(ahead(499), 1000) == :stop(:near(1, 499))
  for time in 1001..2000 { expect monitor.see(open(), time) == stop_holding }
  expect monitor.see(open(), 2000) == :go
}

test "after a repeat stops it, frames within the margin don't ease it" {
  var monitor = going()
  expect monitor.see(ahead(499), 30) == :stop(:near(1, 499))
  expect monitor.see_at_each(ahead(599), [31, 32, 33]) == List.filled(3, stop_holding)
}

test "after a repeat slows it, it holds for the whole count" {
  var monitor = going()
  expect monitor.see(open(), 40) == :go
  expect monitor.see(ahead(1499), 40) == :slow(:near(1, 1499))
  expect monitor.see_at_each(open(), [41, 42, 43]) == [:slow(:holding), :slow(:holding), :go]
}

test "a repeat that's given after a late question still counts at its own time" {
  var monitor = going()
  expect monitor.verdict(131) == :stop(:late)
  monitor.observe(ahead(499), 30)
  expect monitor.verdict(131) == :stop(:late)
  expect monitor.verdict(130) == :stop(:near(1, 499))
}

test "a cable that delivers damaged copies keeps it stopped" {
  var monitor = going()
  for (time, verdict) in [(40, Verdict.go), (50, stop_holding), (60, stop_holding)] {
    expect monitor.see(open(), time) == verdict
    expect monitor.see(cut(), time) == :stop(too_short)
  }
}

// --- A repeat within the margin puts off an easing, or takes back one at its own time.

test "a repeat within the margin starts the count again" {
  var monitor = holding()
  expect monitor.see(ahead(550), 60) == stop_holding
  expect monitor.see_at_each(open(), [70, 80, 90]) == [stop_holding, stop_holding, :go]
}

test "a repeat takes back an easing at its own time, as if it had come first" {
  var second = holding(), first = holding()
  expect [second.see(open(), 70), second.see(ahead(550), 70)] == [:go, stop_holding]
  expect [first.see(ahead(550), 70), first.see(open(), 70)] == [stop_holding, stop_holding]
  expect second.see_at_each(open(), [80, 90, 100]) == [stop_holding, stop_holding, :go]
  expect first.see_at_each(open(), [80, 90, 100]) == [stop_holding, stop_holding, :go]
}

test "a repeat takes back only as much of an easing as it has to" {
  var monitor = Monitor.new(usual)
  expect monitor.see_at_each(open(), [10, 20, 30]) == [stop_holding, stop_holding, :go]

  // This clears the stop limit by the margin, but not the slow limit, so it only eases to slow.
  expect monitor.see(ahead(1500), 30) == :slow(:holding)
}

test "with a count of 1, each stricter repeat takes back more of an easing" {
  var monitor = Monitor.new(Setup { ..usual, count: 1 })
  expect monitor.see_at_each(open(), [10, 20, 30]) == [:go, :go, :go]
  expect monitor.see(ahead(499), 40) == :stop(:near(1, 499))
  expect monitor.see(open(), 50) == :go
  expect monitor.see(ahead(1550), 50) == :slow(:holding)
  expect monitor.see(ahead(1000), 50) == :slow(:near(1, 1000))
  expect monitor.see(ahead(550), 50) == stop_holding
  expect monitor.see(open(), 51) == :go
}

// --- Of the frames that share a time, the first that calls for the verdict gives the reason.

test "of several frames at one time that call for stop, the first gives the reason" {
  (frames, reason) = each(
    ([cut(), cut(), cut()], too_short),
    ([cut(), ahead(499), blind()], too_short),
    ([blind(), ahead(499), cut()], Reason.blind(1, 2)),
  )

  var monitor = going()
  for frame in frames { expect monitor.see(frame, 40) == :stop(reason) }
  expect monitor.see_at_each(open(), [50, 60, 70]) == [stop_holding, stop_holding, :go]
}

test "while it holds, the first repeat that calls for the verdict gives the reason" {
  var monitor = holding()
  for frame in [ahead(100), ahead(50), open()] {
    expect monitor.see(frame, 60) == :stop(:near(1, 100))
  }
}

test "a repeat of a clock fault leaves it in place, even if the repeat is rejected" {
  var monitor = going()
  expect monitor.see(open(), 29) == :stop(:clock)
  expect monitor.see(each(open(), cut()), 29) == :stop(:clock)
  expect monitor.verdict(30) == :stop(:clock)
  expect monitor.see_at_each(open(), [30, 31, 32]) == [stop_holding, stop_holding, :go]
}

// --- Setups at the extremes.

test "a bad setup gives no monitor, and the tightest good one eases at once" {
  expect Monitor.new(Setup { ..usual, count: 0 }) fails :count_under_one

  var monitor = Monitor.new(Setup { ..usual, slow_limits: [300, 500, 300], margin: 0, count: 1 })
  expect monitor.see(ahead(500), 10) == :go
}

test "a timeout that's under the gap between frames never lets it keep going" {
  var monitor = Monitor.new(usual), quick = Monitor.new(Setup { ..usual, count: 1 })
  for time in 0..=1010 by 101 {
    expect monitor.see(open(), time) == stop_holding
    expect quick.see(open(), time) == :go
    expect quick.verdict(time + 101) == :stop(:late)
  }
}

test "limits that the scanner can't reach are accepted, and it never eases past them" {
  (setup, verdict) = each(
    (Setup { ..usual, margin: 70_000_000 }, stop_holding),
    (Setup { ..usual, slow_limits: [600, 3901, 600] }, Verdict.slow(:holding)),
    (Setup { ..usual, slow_limits: [600, 4001, 600] }, Verdict.slow(:near(1, 4000))),
  )

  var monitor = Monitor.new(setup)
  for time in 1..=2 { monitor.observe(open(), time) }
  for time in 3..=100 { expect monitor.see(open(), time) == verdict }
}

test "the largest frames, with a count of 1,000" {
  var monitor = Monitor.new(Setup {
    ends: List.filled_by(255, sector => 257 * (sector + 1)),
    stop_limits: List.filled(255, 500),
    slow_limits: List.filled(255, 1500),
    margin: 100,
    count: 1000,
    timeout: 100,
  })

  var frame = frame_of(List.filled(255, List.filled(257, four_meters)))
  for time in 1..=999 { expect monitor.see(frame, time) == stop_holding }
  expect monitor.see(frame, 999) == stop_holding
  expect monitor.see(frame, 1000) == :go

  frame.store_le16(frame.size - 2, infinite)
  expect monitor.see_at_each(frame, [1000, 1001])
    == List.filled(2, Verdict.stop(:blind(254, 65_534)))
}
