#!/bin/sh
# Runs and proves the README's examples in a project of their own. An importer proves the package's
# `proved require` lines again, and that can fail even though the package's own proofs pass.
set -eu
package=$PWD
app=$(mktemp -d)
trap 'rm -rf "$app"' EXIT

# Prints the nth block in the given language.
readme_block() {
  awk -v fence="\`\`\`$1" -v nth="$2" '
    /^```/ { is_wanted = $0 == fence && ++seen == nth; next }
    is_wanted
  ' "$package/README.md"
}

cd "$app"
cp "$package/package.stet" .
mkdir src
readme_block stet 1 > src/main.stet
stet add "$package" local/visibility
for nth in 1 2 3 4; do
  readme_block stet $nth > src/main.stet
  stet run src/main.stet > printed
  readme_block text $nth | diff - printed
  stet prove
done
