#!/bin/sh
# Runs the whole of the day's load, and checks every answer against the digest that the package gave
# before it was tuned, when its search was proved.
set -e
mkdir -p tmp
stet build bench/day.stet -o tmp/day
[ "$(tmp/day)" = "999885 items, digest 4d8305881fb860ae" ]
