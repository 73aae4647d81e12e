#!/bin/sh
# Large tables with short routes have to be made, planned and audited in under 10 seconds. A test's
# own time limit can't be that short.
set -eu

scratch=$(mktemp -d)
trap 'rm -rf "$scratch"' EXIT
stet build bench/main.stet -o "$scratch/bench"

timeout 10 "$scratch/bench" site 400000 | grep '^3 rounds'
timeout 10 "$scratch/bench" relays 1000000

# So do those in which every node is urgent.
timeout 10 "$scratch/bench" spokes 200000 urgent | grep '^1 round,'
timeout 10 "$scratch/bench" site 400000 urgent | grep '^3 rounds'
timeout 10 "$scratch/bench" tiers 400000 urgent | grep '^2 rounds'

# And so does a plan of very many rounds.
timeout 10 "$scratch/bench" reversal 10000 | grep '^10,000 rounds'
