#!/bin/sh
# Checks that no proof is at the limit of what a user's program can find. It gets none of
# proofs/found/, and makes no `--thorough` search for a package's claims.
#
# stet saves a few hundred bytes for a proof that was just slow, and many kilobytes for one that its
# usual search missed, or nearly did. So this is the gate's quick stand-in for
# slow/importer_claims.sh.
set -e
status=0
for saved in proofs/found/*.found; do
  if [ -f "$saved" ] && [ "$(wc -c < "$saved")" -gt 2000 ]; then
    echo "$saved: a user's program may not find this proof. Give it more steps, and delete the file."
    status=1
  fi
done
exit $status
