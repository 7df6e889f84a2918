#!/bin/sh
# Runs the whole of a busy kiosk's day through the built benchmark, on several cores and on one. The
# checksum is what the untuned package gave, in the commit that added this benchmark, once it too
# read й as и. Reading small kana as large ones then changed it, to what the package before that
# change gives when the benchmark writes every kana large.
set -eu
cd "$(dirname "$0")/.."
stet build bench/main.stet -o tmp/day >/dev/null

expected="200003 searches found 1311522 hits, with checksum 9688225484973119708"
for cores in 4 1; do
  found=$(STET_CORES=$cores tmp/day)
  if [ "$found" != "$expected" ]; then
    echo "on $cores cores: $found" >&2
    exit 1
  fi
done

# This checksum is what tests/plain.tests gives, in six minutes, when the benchmark is built with it.
expected="2002 searches found 13831 hits, with checksum 7714472945845771046"
found=$(tmp/day --slips 10000 2000)
if [ "$found" != "$expected" ]; then
  echo "with slips: $found" >&2
  exit 1
fi
