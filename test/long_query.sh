#!/bin/sh
# Checks that a search's time doesn't grow much faster than its query.
set -e
mkdir -p tmp
stet build bench/long_query.stet -o tmp/long_query
tmp/long_query
