#!/bin/sh
# Giving a monitor a frame and asking it are proved to end, but not to end soon. This checks that
# their work doesn't grow with the count, and grows in proportion to the frame. The work is counted
# exactly, so it doesn't depend on how busy the machine is.
set -eu

# Prints the work of giving one more frame and asking, after $count - 1 open ones. A frame has
# $sectors sectors of $width beams. This one comes $1 ms after the one before, $2 is the bits of its
# last beam, and the verdict has to match $3.
work() {
  report=$(stet eval monitor.stet --cost <<END
fn drive(is_given: Bool) -> Bool {
  ends = List.filled_by($sectors, sector => $width * (sector + 1))
  (stop_limits, slow_limits) = (List.filled($sectors, 500), List.filled($sectors, 1500))
  setup = Setup { ends, stop_limits, slow_limits, margin: 100, count: $count, timeout: 100 }
  var monitor = Monitor.new(setup)
  var frame = frame_of(List.filled($sectors, List.filled($width, four_meters)))
  for time in 1..$count { monitor.observe(frame, time) }
  frame.store_le16(frame.size - 2, $2)
  is_given and monitor.see(frame, $count - 1 + $1) is $3
}
drive(false)
drive(true)
END
  )

  if ! echo "$report" | grep -qx 'drive(true) => true'; then
    echo "expected $3, but got: $report" >&2
    exit 1
  fi

  set -- $(echo "$report" | sed -n 's/.*cost: \([0-9]*\) units of work.*/\1/p')
  echo $(($2 - $1))
}

same_for_any_count() {
  sectors=3 width=2 count=2
  small=$(work "$@")
  count=10000
  large=$(work "$@")
  echo "$*: $small units of work for a count of 2, and $large for 10,000"
  [ "$large" -eq "$small" ]
}

same_for_any_count 1 four_meters ':go'
same_for_any_count 1 'mm(1000)' ':slow(:near(_, _))'
same_for_any_count 1 nan ':stop(:blind(_, _))'
same_for_any_count 0 four_meters ':stop(:holding)'
same_for_any_count 0 nan ':stop(:blind(_, _))'
same_for_any_count -1 four_meters ':stop(:clock)'
same_for_any_count 101 four_meters ':stop(:holding)'

# The second frame is 8 times the first, and the limit of 9 leaves a little room.
in_proportion() {
  count=2 sectors=$1 width=$2
  small=$(work 1 "$5" "$6")
  sectors=$3 width=$4
  large=$(work 1 "$5" "$6")
  echo "$6: $small units of work for $1 x $2 beams, and $large for $3 x $4"
  [ "$large" -le $((9 * small)) ]
}

# An open frame is compared with every limit, and a blind last beam takes the longest to find.
in_proportion 31 1 248 1 four_meters ':go'
in_proportion 31 257 248 257 nan ':stop(:blind(_, _))'
in_proportion 1 8191 1 65528 nan ':stop(:blind(_, _))'
