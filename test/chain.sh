#!/bin/sh
# Checks that no change stalls, in whatever order long items and short ones are stored or replaced.
set -e
mkdir -p tmp
stet build bench/chain.stet -o tmp/chain
tmp/chain
