#!/bin/sh
# The heap claims are checked for this package's own code, and not for a program that imports it.
# This adds the package to a new project, and proves and tests README.md's examples there.
set -eu

package=$PWD
project=$(mktemp -d)
trap 'rm -rf "$project"' EXIT
cd "$project"

stet new . package empty --name controller
stet add "$package" robot/scanframe
sed -n '/^```stet$/,/^```$/{/^```/!p;}' "$package/README.md" > controller.stet
grep -q 'claim never allocates' controller.stet
grep -q 'claim never frees' controller.stet

stet prove controller.stet
stet test controller.stet
