#!/bin/sh
# Giving a monitor a frame and asking it are proved to end, but not to end soon. This checks that
# their work doesn't grow with the count, and grows in proportion to the frame.
set -eu
. test/work_helpers.sh

# Prints the work of giving one more frame and asking, after `count` - 1 open ones.
#   sectors, width   how many sectors a frame has, and how many beams are in each
#   count            the setup's count, which is 2 if this is left out
#   gap              how many ms after the one before it comes, which is 1 if this is left out
#   last_beam        the bits of its last beam
#   verdict          a pattern that the verdict has to match
work() {
  local count=2 gap=1
  local "$@"

  work_of_job monitor.stet <<END_OF_TRIAL
fn trial(does_job: Bool) -> Bool {
  ends = List.filled_by($sectors, sector => $width * (sector + 1))
  (stop_limits, slow_limits) = (List.filled($sectors, 500), List.filled($sectors, 1500))
  setup = Setup { ends, stop_limits, slow_limits, margin: 100, count: $count, timeout: 100 }
  var monitor = Monitor.new(setup)
  var frame = frame_of(List.filled($sectors, List.filled($width, four_meters)))
  for time in 1..$count { monitor.observe(frame, time) }
  frame.store_le16(frame.size - 2, $last_beam)
  does_job and monitor.see(frame, $count - 1 + $gap) is $verdict
}
END_OF_TRIAL
}

same_for_any_count() {
  local small large
  small=$(work sectors=3 width=2 count=2 "$@")
  large=$(work sectors=3 width=2 count=10000 "$@")
  echo "$*: $small units of work for a count of 2, and $large for 10,000"
  [ "$large" -eq "$small" ]
}

# Three frames that are on time, two repeats, a clock fault and a late frame.
same_for_any_count gap=1 last_beam=four_meters verdict=':go'
same_for_any_count gap=1 last_beam='mm(1000)' verdict=':slow(:near(_, _))'
same_for_any_count gap=1 last_beam=nan verdict=':stop(:blind(_, _))'
same_for_any_count gap=0 last_beam=four_meters verdict=':stop(:holding)'
same_for_any_count gap=0 last_beam=nan verdict=':stop(:blind(_, _))'
same_for_any_count gap=-1 last_beam=four_meters verdict=':stop(:clock)'
same_for_any_count gap=101 last_beam=four_meters verdict=':stop(:holding)'

# An open frame is compared with every limit, and a blind last beam takes the longest to find.
in_proportion growing=sectors sectors=31 width=1 last_beam=four_meters verdict=':go'
in_proportion growing=sectors sectors=31 width=257 last_beam=nan verdict=':stop(:blind(_, _))'
in_proportion growing=width sectors=1 width=8191 last_beam=nan verdict=':stop(:blind(_, _))'
