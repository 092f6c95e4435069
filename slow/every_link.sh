#!/bin/sh
# Checks that all 39,996 links still open the dials that they always have. People have shared them,
# so if this fails, mend the change and leave the digests. Each digest covers every fourth dial.
set -e
cd "$(dirname "$0")/.."

check() {
  report=$(stet eval site/src/rules/dealer.stet --for 10m "fingerprint(:$1, each(1..=4), 4)")
  echo "$report"
  found=$(echo "$report" | sed -n 's/.*=> "\(.*\)"$/\1/p' | paste -s -d ' ' -)
  [ "$found" = "$2" ] || { echo "Some $1 links now open other dials."; exit 1; }
}

check pocket "72bd22d43baaf795 a4c598801930caea e618db4eca8484c7 9030271101d9752f"
check mantel "e1bce236ebe2e1f8 96295331744ee171 08190a7f083ca3ff ddfce229309eef89"
check station "c1e6f2c292e83934 c2015a512b2a5a63 147b1776ecd67ffd 777791434420ca9b"
check tower "58c78dee75f4532a 16b15af814099123 2c8386892cc759de f17970dcb9e47eee"
