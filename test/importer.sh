#!/bin/sh
# Checks that a program with no claims of its own can add the package, and is quickly proved and
# released.
set -e
. test/helpers/importing.sh

new_program example
readme_example > src/main.stet
stet prove --time-limit 15
expect_release_to_print "2: 1.90 + 0.29" "1: 0.80 + 0.87" "2 is 900 away" "3 is 500 away"

# Whichever calls a program makes, it has none of the package's claims to prove. It would if any
# `pub` function in core/ had a `proved require`, even an unused one, so make those `internal`.
mkdir src/helpers
for helper in "$package"/bench/helpers/*.stet; do
  as_a_user_writes_it "$helper" > "src/helpers/${helper##*/}"
done
for program in "$package"/demo/*.stet "$package"/bench/*.stet; do
  echo "== $program"
  as_a_user_writes_it "$program" > src/main.stet
  stet prove --time-limit 15 --json > "$work/report"
  grep -q '"all_claims":\[\]' "$work/report" || { echo "It had claims to prove."; exit 1; }
done
