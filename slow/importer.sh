#!/bin/sh
# Runs and proves the README's examples in a project of their own. An importer proves the package's
# `proved require` lines again, and that can fail even though the package's own proofs pass.
set -eu
. test/readme_blocks.sh
package=$PWD
app=$(mktemp -d)
trap 'rm -rf "$app"' EXIT

cd "$app"
cp "$package/package.stet" .
mkdir src
readme_block stet 1 > src/main.stet
stet add "$package" local/visibility
for nth in $examples; do
  readme_block stet $nth > src/main.stet
  stet run src/main.stet > printed
  readme_block text $nth | diff - printed
  stet prove
done
