#!/bin/sh
# Runs the whole of a busy kiosk's day through the built benchmark, on several cores and on one, and
# then shorter days with slips and with featured places. A checksum covers every hit, so one that
# differs means that some answer has changed.
set -eu
cd "$(dirname "$0")/.."
stet build bench/main.stet -o tmp/day >/dev/null

expected="200003 searches found 1311522 hits, with checksum 9688225484973119708"
for cores in 4 1; do
  found=$(STET_CORES=$cores tmp/day)
  if [ "$found" != "$expected" ]; then
    echo "on $cores cores: $found" >&2
    exit 1
  fi
done

# This checksum is what tests/plain.tests gives, in six minutes, when the benchmark is built with it.
expected="2002 searches found 13831 hits, with checksum 7714472945845771046"
found=$(tmp/day --slips 10000 2000)
if [ "$found" != "$expected" ]; then
  echo "with slips: $found" >&2
  exit 1
fi

# So are these, with 50 of the places featured.
expected="2000 searches found 13365 hits, with checksum 7587317301372786797
1012 searches found 6620 hits, with checksum 8673310593186610771"
found=$(tmp/day --featured 10000 2000 && tmp/day --slips --featured 10000 1000)
if [ "$found" != "$expected" ]; then
  echo "with featured places: $found" >&2
  exit 1
fi
