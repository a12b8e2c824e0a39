#!/bin/sh
# Checks that rearranging takes a few hundred bytes an edit, in any order.
# That rule is "Memory to rearrange" in NOTES.md.
set -e
stet build bench/sweeps.stet -o tmp/sweeps
status=0
for seed in $(seq 200); do tmp/sweeps "$seed" || status=1; done
exit $status
