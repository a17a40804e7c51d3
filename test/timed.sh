#!/bin/sh
# Runs the checks that have time limits, which are for optimized code. They have no main of their
# own, since Stet would then run them as scripts, and it doesn't optimize those.
set -e
mkdir -p tmp
cat > tmp/timed.stet <<'PROGRAM'
import /test/long_plans
import /test/small_plans

fn main() {
  long_plans.check_all()
  small_plans.check_all()
}
PROGRAM

stet build tmp/timed.stet -o tmp/timed
tmp/timed
