#!/bin/sh
# Checks the answers and the speed of a million calls of set_bounds, among 5,000 rectangles.
set -e
stet build bench/bounds.stet -o tmp/bounds
tmp/bounds
