#!/bin/sh
# Checks undo and redo on a sheet of four million cells and 5,000 rectangles.
set -e
stet build bench/undo.stet -o tmp/undo
tmp/undo
