#!/bin/sh
# The time limits are for an optimized build, which a script in Stet doesn't get.
set -eu
stet build bench/large_floors.stet -o tmp/large_floors
tmp/large_floors
