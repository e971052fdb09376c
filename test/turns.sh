#!/bin/sh
# Cancels a mandate among three loops of `history`, on 10,000 mandates with ten years of collections.
set -eu
export TZ=UTC
. "$(dirname "$0")/large_files.sh"

"$PROGRAM" init > out 2>&1
mandates_file 10000 | "$PROGRAM" import - > out
collections_file 10000 | "$PROGRAM" batch - > out

# Counts the reports that began after the cancellation and went ahead of it. That doesn't depend on
# the machine's speed, as a time would.
report_until_cancelled() {
  overtook=0
  for _ in $(seq 10); do
    if [ -e cancelling ]; then is_later=1; else is_later=0; fi
    "$PROGRAM" history M7 > "history$1"
    if grep -q '^M7 is cancelled' "history$1"; then break; fi
    overtook=$((overtook + is_later))
  done

  # One may begin while the cancellation is still starting up.
  [ $overtook -le 1 ] || { echo "$overtook later reports of loop $1 went first"; exit 1; }
}

loops=
for loop in 1 2 3; do
  report_until_cancelled $loop &
  loops="$loops $!"
  sleep 0.3
done

touch cancelling
code=0
"$PROGRAM" cancel M7 > out || code=1
for loop in $loops; do wait $loop || code=1; done
exit $code
