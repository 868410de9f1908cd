#!/bin/sh
# Runs and proves the README's example in a project of its own. An importer proves the package's
# `proved require` lines again, and that can fail even though the package's own proofs pass.
set -eu
package=$PWD
app=$(mktemp -d)
trap 'rm -rf "$app"' EXIT

readme_block() { sed -n "/^\`\`\`$1\$/,/^\`\`\`\$/p" "$package/README.md" | sed '1d;$d'; }

cd "$app"
cp "$package/package.stet" .
mkdir src
readme_block stet > src/main.stet
stet add "$package" local/visibility
stet run src/main.stet > printed
readme_block text | diff - printed
stet prove
