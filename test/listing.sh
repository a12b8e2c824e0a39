#!/bin/sh
# Checks that the cells of other rows and columns don't slow a listing.
set -e
stet build bench/listing.stet -o tmp/listing
tmp/listing
