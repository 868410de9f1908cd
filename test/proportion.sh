#!/bin/sh
# The time limits are for an optimized build, which a script in Stet doesn't get.
set -eu
stet build bench/proportion.stet -o tmp/proportion
tmp/proportion
