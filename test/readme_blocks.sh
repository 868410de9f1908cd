# Reads the README's examples, for the scripts that run them. Source it from the package's top.
readme=$PWD/README.md

# The examples' numbers, from 1. Each is a block of Stet, and then a block of what it prints.
examples=$(seq "$(grep -c '^```stet$' "$readme")")
test -n "$examples"

# Prints the nth block in the given language.
readme_block() {
  awk -v fence="\`\`\`$1" -v nth="$2" '
    /^```/ { is_wanted = $0 == fence && ++seen == nth; next }
    is_wanted
  ' "$readme"
}
