#!/bin/sh
# Checks on a million items that limits, exclusions, alternatives and minimums skip what they should.
set -e
mkdir -p tmp
stet build bench/matching.stet -o tmp/matching
tmp/matching
