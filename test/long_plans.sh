#!/bin/sh
# The time limits are for optimized code, and a .stet script would be built without optimizing.
set -e
stet build tests/long_plans.stet -o tmp/long_plans
tmp/long_plans
