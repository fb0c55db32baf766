#!/bin/sh
# Checks that a long query costs about as much as its words' items do, however far it's read.
set -e
mkdir -p tmp
stet build bench/reading.stet -o tmp/reading
tmp/reading
