#!/bin/sh
# The times are for optimized code, and a .stet script would be built without optimizing.
set -e
stet build tests/small_plans.stet -o tmp/small_plans
tmp/small_plans
