#!/bin/sh
# Adds the package to an empty program, as a user would, and releases each of README.md's examples
# there. Each has to print the text that follows it. The first release proves the package's claims
# again, without the searches that are saved in proofs/found/.
set -eu

package=$PWD
program=$(mktemp -d)
trap 'rm -rf "$program"' EXIT
cd "$program"

stet new . tool empty >/dev/null
stet add "$package" radar/radarcoder >/dev/null

# Prints the block of language $1 that belongs to example number $2.
block() {
  awk -v fence='```'"$1" -v wanted="$2" '
    $0 == "```stet" { example += 1 }
    /^```/ { inside = $0 == fence && example == wanted; next }
    inside
  ' "$package/README.md"
}

count=$(grep -c '^```stet$' "$package/README.md")
for example in $(seq "$count"); do
  block stet "$example" >src/main.stet
  stet release
  out/main >printed
  block text "$example" | diff - printed
done
