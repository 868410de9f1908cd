#!/bin/sh
# The time limits are for an optimized build, which a script in Stet doesn't get.
set -eu
stet build bench/open_floors.stet -o tmp/open_floors
tmp/open_floors
