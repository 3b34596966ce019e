#!/bin/sh
# Decoding is proved to end, but not to end soon. This checks that its work grows in proportion to
# the frame. The count is exact, so it doesn't depend on how busy the machine is.
set -eu

# Prints the work of building and decoding a frame with $1 sectors of $2 beams.
work() {
  echo "decode(frame_of(List.filled($1, List.filled($2, u16(0x3c00))))).millimeters().size" |
    stet eval scanframe.stet --cost |
    sed -n 's/.*cost: \([0-9]*\) units of work.*/\1/p' | grep .
}

# The second frame is 8 times the first. The limit of 9 allows for lists that grow in jumps as the
# frame is built. Work that grew with the square of the size would be up to 64 times as much.
compare() {
  small=$(work "$1" "$2")
  large=$(work "$3" "$4")
  echo "$1 x $2 beams: $small units of work; $3 x $4 beams: $large"
  [ "$large" -le $((9 * small)) ]
}

# More sectors, at widths that are decoded 2, 8 and 16 beams at a time, and then one wider sector.
for width in 7 15 257; do compare 31 "$width" 248 "$width"; done
compare 1 8191 1 65528
