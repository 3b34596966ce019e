#!/bin/sh
# Tests are built without vector instructions, so they don't run the machine code that a robot does.
# This runs decode's and the monitor's tests again, optimized, on this processor's vectors.
set -eu

stet test --optimized scanframe.tests
stet test --optimized monitor.tests
