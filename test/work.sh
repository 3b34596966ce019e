#!/bin/sh
# Decoding is proved to end, but not to end soon. This checks that its work grows in proportion to
# the frame, and that no ranges or faults make it much greater. The count is exact, so it doesn't
# depend on how busy the machine is.
set -eu

one_meter=0x3c00

# Prints the work of decoding a frame with $1 sectors of $2 beams, without that of building it.
# $3 gives the bits of each `beam` in a sector. $4, if it's there, damages the `frame`.
work() {
  if [ $# -eq 4 ]; then distances=0; else distances=$1; fi

  report=$(stet eval scanframe.stet --cost <<END
fn build() -> List<u8> {
  var frame = frame_of(List.filled($1, List.filled_by($2, beam => u16($3))))
  ${4-}
  frame
}
fn count_distances(frame: [u8]) -> Int { decode(frame).millimeters().size catch _ { 0 } }
build().size
count_distances(build())
END
  )

  if ! echo "$report" | grep -qx "count_distances(build()) => $distances"; then
    echo "expected $distances distances, but got: $report" >&2
    exit 1
  fi

  set -- $(echo "$report" | sed -n 's/.*cost: \([0-9]*\) units of work.*/\1/p')
  echo $(($2 - $1))
}

# The second frame is 8 times the first, and the limit of 9 leaves a little room. Work that grew
# with the square of the size would be up to 64 times as much.
compare() {
  small=$(work "$1" "$2" $one_meter)
  large=$(work "$3" "$4" $one_meter)
  echo "$1 x $2 beams: $small units of work; $3 x $4 beams: $large"
  [ "$large" -le $((9 * small)) ]
}

# More sectors, at widths that are decoded 1, 2, 8 and 16 beams at a time, and then a wider sector.
for width in 1 7 15 257; do compare 31 "$width" 248 "$width"; done
compare 1 8191 1 65528

# With these ranges, and any damage, a frame of the current shape takes at most twice the work.
keeps_up() {
  actual=$(work "$sectors" "$width" "$@")
  echo "  $*: $actual"
  [ "$actual" -le $((2 * usual)) ]
}

for shape in '248 1' '248 7' '248 15' '248 257' '1 65528'; do
  sectors=${shape% *} width=${shape#* }
  usual=$(work "$sectors" "$width" $one_meter)
  echo "$sectors x $width beams of 1 m: $usual units of work"

  # Beams that are zero, farthest, NaN or dropped, and then ever closer, ever farther or scattered.
  for bits in 0 0x7bff 0x7e00 0xbc00; do keeps_up $bits; done
  keeps_up '0x7bff - beam / 3'
  keeps_up '0x1500 + beam / 3'
  keeps_up 'beam * 7919 % 65536'

  # A short header, no sectors, an empty last sector, a wrong beam count, and two wrong lengths.
  keeps_up $one_meter "frame.truncate(2 + 2 * $sectors)"
  keeps_up $one_meter 'frame[2] = 0'
  keeps_up $one_meter "frame.store_le16(1 + 2 * $sectors, 0)"
  keeps_up $one_meter 'frame[0] ^= 1'
  keeps_up $one_meter 'frame.truncate(frame.size - 1)'
  keeps_up $one_meter 'frame.grow_by(1 << 20, 0)'
done
