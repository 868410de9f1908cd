#!/bin/sh
# Runs the programs in bench/ side by side. Their time limits are for an optimized build, which a
# script in Stet doesn't get.
set -eu
jobs=
for name in proportion open_floors large_floors; do
  (stet build "bench/$name.stet" -o "tmp/$name" && "tmp/$name") &
  jobs="$jobs $!"
done

status=0
for job in $jobs; do
  wait "$job" || status=1
done

exit $status
