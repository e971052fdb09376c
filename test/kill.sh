#!/bin/sh
# Kills real runs at different moments, while other runs use the same register.
set -e
export TZ=UTC
today=$(date +%F)

"$PROGRAM" init > out 2>&1
for mandate in M1 M2; do
  "$PROGRAM" register $mandate --debtor Ann --account DE01 --creditor-ref GYM --signed "$today" > out
done

count_collections() {
  "$PROGRAM" history "$1" > history
  grep -c "collection $2" history || true
}

for round in 1 2 3 4 5 6 7 8 9; do
  awk -v round=$round -v today="$today" 'BEGIN {
    print "mandate,collection,event,amount,date"
    for (i = 0; i < 20000; i++) printf "M1,R%d-%d,submitted,5,%s\n", round, i, today
  }' > night.csv

  "$PROGRAM" batch night.csv > out 2>&1 &
  job=$!
  "$PROGRAM" submit M2 S$round 5 > staff 2>&1 &
  staff=$!
  sleep 0.0$round
  kill -9 $job 2> err || true
  code=0
  wait $job 2> err || code=$?
  wait $staff

  kept=$(count_collections M1 R$round-)
  case "$code $kept" in
    "0 20000" | "137 20000" | "137 0") ;;
    *) echo "round $round: exit code $code, with $kept collections kept"; exit 1 ;;
  esac

  "$PROGRAM" batch night.csv > out 2>&1
done

[ "$(count_collections M1 R)" -eq 180000 ]
[ "$(count_collections M2 S)" -eq 9 ]
