#!/bin/sh
# No order of the maps, the list or the rounds may make a large tangle slow to plan if few changes
# wait, or slow to audit if there are few rounds. The program holds each call to 10 seconds, and the
# timeout only cuts short one that would take minutes.
set -eu

scratch=$(mktemp -d)
trap 'rm -rf "$scratch"' EXIT
stet build tests/tangles.stet -o "$scratch/tangles"

for seed in 1 2 3 4 5 6 7 8; do
  echo "seed $seed"
  timeout 60 "$scratch/tangles" $seed
done
