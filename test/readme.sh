#!/bin/sh
# Each example in README.md is a whole program, and has to print the block that follows it.
set -e
package=$PWD
folder=$(mktemp -d)
trap 'rm -r "$folder"' EXIT
cd "$folder"

stet new . tool empty > /dev/null
stet add "$package" dns/delegation > /dev/null
rm -f src/main.tests test/*

# Prints the code block with this number, counting from 1.
block() {
  awk -v wanted="$1" '/^```/ { fences++; next } fences == 2 * wanted - 1' "$package/README.md"
}

examples=$(grep -c '^```stet$' "$package/README.md")
for n in $(seq "$examples"); do
  block $((2 * n - 1)) > src/main.stet
  block $((2 * n)) > expected
  stet run src/main.stet > printed
  diff expected printed || { echo "Example $n doesn't print what README.md shows."; exit 1; }
done
