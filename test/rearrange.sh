#!/bin/sh
# Checks that rearranging is as quick on a full sheet as on an empty one.
# That rule is "Time to rearrange" in NOTES.md.
set -e
stet build bench/rearrange.stet -o tmp/rearrange
tmp/rearrange
