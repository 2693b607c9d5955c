#!/bin/sh
# A program can be released whichever calls it makes, whichever promises it relies on, and whichever
# machine it's for. Each of those changes which claims its release proves, and how the search goes.
#
# Run this from the package's folder. It uses no cache, and takes about five minutes.
set -eu

package=$PWD
program=$(mktemp -d)
trap 'rm -rf "$program"' EXIT
cd "$program"

stet new . tool empty >/dev/null 2>&1
stet add "$package" radar/radarcoder >/dev/null 2>&1
failures=0

# Releases a program whose main runs $2, after any other code in $3.
release() {
  cat >src/main.stet <<EOF
import radar/radarcoder { Band, Detector, Grid, Settings, Tolerance }

const band = Band { guard: 1, training: 4 }
const settings = Settings {
  detector: Detector { distance: band, speed: band, threshold_percent: 1000 },
  tolerance: Tolerance { error_permille: 50 },
}

fn sample() -> Grid { Grid.new(1, 4, [1, 900, 1, 1]) }

${3-}

fn main() { Console.print("{$2}") }
EOF

  # For arm64 it's only proved, since not every copy of Stet has that machine's runtime.
  for command in release 'prove --thorough --target aarch64-linux-gnu'; do
    rm -rf proofs
    if stet $command --fresh >log 2>&1; then
      echo "$1: $command passed"
    else
      echo "$1: $command failed"
      cat log
      failures=$((failures + 1))
    fi
  done
}

release encode 'radarcoder.encode(sample(), settings).bytes.size'
release decode 'radarcoder.decode([1, 2]).grid.speeds'
release replay 'radarcoder.decode([1, 2]).replay().size'
release allows 'radarcoder.decode([1, 2]).allows(radarcoder.Cell { distance: 0, speed: 0 }, 1)'
release read_log 'radarcoder.read_log([1, 2]).count()'
release salvage_log 'radarcoder.salvage_log([1, 2]).count()'
release detect 'settings.detector.detect(sample()).size'
release promises 'round_trip(sample(), settings).grid.speeds' '
fn round_trip(grid: Grid, wanted: Settings) -> radarcoder.Snapshot {
  claim never panics
  claim terminates
  claim if succeeds { result.replay() == wanted.detector.detect(grid) }

  encoded = radarcoder.encode(grid, wanted)
  proof radarcoder.replay_is_faithful(grid, wanted, encoded, grid.power.size)
  radarcoder.decode(encoded.bytes, grid.power.size)
}'

test $failures = 0
