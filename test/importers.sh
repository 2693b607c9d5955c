#!/bin/sh
# Adds the package to an empty program, as a user would, and releases README.md's example there. A
# release proves the package's claims again, without the searches that are saved in proofs/found/.
set -eu

package=$PWD
program=$(mktemp -d)
trap 'rm -rf "$program"' EXIT
cd "$program"

stet new . tool empty >/dev/null
stet add "$package" radar/radarcoder >/dev/null
awk '/^```/ { inside = /^```stet/; next } inside' "$package/README.md" >src/main.stet
stet release
test "$(out/main)" = "distance 20, speed 5: power 93544
byte 0, length 71: 1 flagged
byte 71, length 71: 1 flagged
byte 142: the snapshot is damaged, cut short or followed by other data
byte 0: 1 flagged
byte 71: 1 flagged
byte 142, 70 skipped: the snapshot is damaged, cut short or followed by other data
byte 212: 1 flagged"
