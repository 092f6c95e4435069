#!/bin/sh
# Deals every dial that a link can name, which takes a few minutes of processor time. A proof says
# that any dial which is dealt has a solution, and this shows that the dealing always ends.
set -e
cd "$(dirname "$0")/.."
for level in pocket mantel station tower; do
  report=$(stet eval site/src/rules/dealer.stet --for 10m \
    "can_be_played(Ticket { level: :$level, serial: each(1..=9999) })")
  echo "$report"
  echo "$report" | grep -q '=> true (all 9999 cases)'
done
