#!/bin/sh
# Runs the README's examples, and compares what they print with what it shows. slow/importer.sh also
# adds the package to a project of its own, and proves them there.
set -eu
. test/readme_blocks.sh
mkdir -p tmp/readme

for nth in $examples; do
  readme_block stet $nth | sed 's|^import local/|import |' > tmp/readme/main.stet
  stet run tmp/readme/main.stet > tmp/readme/printed
  readme_block text $nth | diff - tmp/readme/printed
done
