#!/bin/sh
# Runs the README's examples, and compares what they print with what it shows. slow/importer.sh also
# adds the package to a project of its own, and proves them there.
set -eu
mkdir -p tmp/readme

# Prints the nth block in the given language.
readme_block() {
  awk -v fence="\`\`\`$1" -v nth="$2" '
    /^```/ { is_wanted = $0 == fence && ++seen == nth; next }
    is_wanted
  ' README.md
}

for nth in 1 2 3 4; do
  readme_block stet $nth | sed 's|^import local/|import |' > tmp/readme/main.stet
  stet run tmp/readme/main.stet > tmp/readme/printed
  readme_block text $nth | diff - tmp/readme/printed
done
