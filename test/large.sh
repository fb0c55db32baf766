#!/bin/sh
# Checks the built package against a scan on 300,000 items, and that its searches skip most of them.
set -e
mkdir -p tmp
stet build bench/large.stet -o tmp/large
tmp/large 300000
