#!/bin/sh
# Checks the figures that README.md gives for the game's balance. `stet test` runs every .tests file
# that it finds, and this one is too slow for that, so it only exists while this script runs.
set -e
cd "$(dirname "$0")/.."
mkdir -p tmp
trap 'rm -f tmp/hundred.tests' EXIT
cat > tmp/hundred.tests <<'END'
import /site/src/rules/balance { percent, play }

test "seasons 1 to 100 go as the README says" {
  set_time_limit(60m)
  seasons = play(List.filled_by(100, index => index + 1))
  expect percent(seasons, it => it.idle).round() == 65.0
  expect percent(seasons, it => it.sweeper).round() == 69.0
  expect percent(seasons, it => it.fencer).round() == 81.0

  idle = seasons.map(it => it.idle)
  expect idle.min() == 68 and idle.max() == 148
  expect idle.count(stars => stars * 100 >= 55 * 165) == 85
  expect seasons.count(it => it.fencer > it.idle) == 93
  expect seasons.count(it => it.fencer > it.sweeper) == 86
}
END
stet test tmp/hundred.tests --optimized
