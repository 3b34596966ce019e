#!/bin/sh
# Follows README.md from an empty folder, and checks that its program prints what it shows. Then it
# proves and tests README.md's examples there, since the heap claims are checked for this package's
# own code, and not for a program that imports it.
set -eu

package=$PWD
project=$(mktemp -d)
trap 'rm -rf "$project"' EXIT
cd "$project"

# Prints one of README.md's blocks of code. `block sh 2` is the second that's marked sh.
block() {
  awk -v fence="\`\`\`$1" -v wanted="$2" '
    $0 == "```" { is_inside = 0 }
    is_inside { print }
    $0 == fence && ++seen == wanted { is_inside = 1 }
  ' "$package/README.md"
}

eval "$(block sh 1 | sed 's/DIR/"$package"/')"
block stet 1 > src/main.stet
printed=$(eval "$(block sh 2)")
echo "$printed"
[ -n "$printed" ]
[ "$printed" = "$(block text 1)" ]

block stet 2 >> src/main.stet
grep -q 'claim never allocates' src/main.stet
grep -q 'claim never frees' src/main.stet

cat > src/main.tests <<'END'
const usual = Setup {
  ends: [2, 4, 6],
  stop_limits: [300, 500, 300],
  slow_limits: [600, 1500, 600],
  margin: 100,
  count: 3,
  timeout: 100,
}

// A frame with the usual ends, and every beam at 4 m.
fn open_at(time: Int) -> Arrival {
  var frame: List<u8> = [6, 0, 3, 2, 0, 4, 0, 6, 0]
  for _ in 0..6 { frame.put_le16(0x4400) }
  Arrival { frame, time }
}

test "the timeout runs from when a frame arrived" {
  var monitor = Monitor.new(usual)
  for time in [10, 20] { _ = cycle(edit monitor, [open_at(time)], time) }
  expect cycle(edit monitor, [open_at(30)], 30) == :go
  expect cycle(edit monitor, [open_at(31)], 130) == :go
  expect cycle(edit monitor, [], 132) == :stop(:late)
}

test "a frame that has waited past the timeout is late" {
  var monitor = Monitor.new(Setup { ..usual, count: 1 })
  expect cycle(edit monitor, [open_at(40)], 5000) == :stop(:late)
}
END

stet prove src/main.stet
stet test src/main.stet
