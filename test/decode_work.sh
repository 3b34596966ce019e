#!/bin/sh
# Decoding is proved to end, but not to end soon. This checks that its work grows in proportion to
# the frame, and that no ranges or faults make it much greater.
set -eu
. test/work_helpers.sh

# Prints the work of decoding a frame.
#   sectors, width   how many sectors it has, and how many beams are in each
#   ranges           the bits of each `beam` in a sector, which are 1 m if this is left out
#   damage           a statement that spoils the `frame`, if it's to be rejected
work() {
  local ranges=0x3c00 damage= distances
  local "$@"
  if [ -n "$damage" ]; then distances=0; else distances=$sectors; fi

  work_of_job scanframe.stet <<END_OF_TRIAL
fn count_distances(frame: [u8]) -> Int { decode(frame).millimeters().size catch _ { 0 } }
fn trial(does_job: Bool) -> Bool {
  var frame = frame_of(List.filled($sectors, List.filled_by($width, beam => u16($ranges))))
  $damage
  does_job and count_distances(frame) == $distances
}
END_OF_TRIAL
}

# These widths are decoded 1, 2, 8 and 16 beams at a time.
in_proportion growing=sectors sectors=31 width=1
in_proportion growing=sectors sectors=31 width=7
in_proportion growing=sectors sectors=31 width=15
in_proportion growing=sectors sectors=31 width=257
in_proportion growing=width sectors=1 width=8191

# Whatever its ranges or damage, a frame takes at most twice the work of a good one of its shape.
keeps_up() {
  local "$@" usual ranges damage
  usual=$(work "$@")

  # Beams that are zero, farthest, NaN or dropped, and then ever closer, ever farther or scattered.
  for ranges in 0 0x7bff 0x7e00 0xbc00 \
    '0x7bff - beam / 3' \
    '0x1500 + beam / 3' \
    'beam * 7919 % 65536'
  do
    takes_at_most $((2 * usual)) "$@" ranges="$ranges"
  done

  # A short header, no sectors, an empty last sector, a wrong beam count, and two wrong lengths.
  for damage in \
    "frame.truncate(2 + 2 * $sectors)" \
    'frame[2] = 0' \
    "frame.store_le16(1 + 2 * $sectors, 0)" \
    'frame[0] ^= 1' \
    'frame.truncate(frame.size - 1)' \
    'frame.grow_by(1 << 20, 0)'
  do
    takes_at_most $((2 * usual)) "$@" damage="$damage"
  done
}

keeps_up sectors=248 width=1
keeps_up sectors=248 width=7
keeps_up sectors=248 width=15
keeps_up sectors=248 width=257
keeps_up sectors=1 width=65528
