#!/bin/sh
# Runs each command on 10,000 mandates, of which 9,000 have ten years of monthly collections.
set -e
export TZ=UTC
year=$(date +%Y)
. "$(dirname "$0")/large_files.sh"

expect_last_line() {
  expected=$1
  shift
  "$PROGRAM" "$@" > out
  [ "$(tail -n 1 out)" = "$expected" ] || { echo "$*: got $(tail -n 1 out)"; exit 1; }
}

mandates_file 10000 > mandates.csv
collections_file 9000 > collections.csv

expect_last_line 'the register is ready' init
expect_last_line '10000 recorded, 0 already recorded' import mandates.csv
expect_last_line '2160000 recorded, 0 already recorded' batch collections.csv
expect_last_line '1000 marked as lapsed' lapse
expect_last_line "recorded: M7 is active, lapse date $((year + 2))-11-05" return M7 C$((year - 1))-12

"$PROGRAM" due --days 1100 > out
[ "$(wc -l < out)" -eq 9001 ]
"$PROGRAM" history M7 > out
[ "$(grep -c ' collection ' out)" -eq 241 ]

# The mandates' file is run again with a last collection for each, and with as many new mandates.
mandates_file 20000 $((year - 1))-12-31 > dated.csv
expect_last_line '20000 recorded, 0 already recorded' import dated.csv
expect_last_line '0 recorded, 20000 already recorded' import dated.csv
"$PROGRAM" due --days 1100 > out
[ "$(grep -c "^$((year + 2))-12-31 " out)" -eq 19000 ]

# Every id is used again for another amount, and is returned. None of that reaches a collection.
sed 's/,12.50,/,99.00,/; s/,settled,/,returned,/' collections.csv > reused.csv
expect_last_line '0 recorded, 0 already recorded, 2160000 held, 0 dismissed' batch --hold reused.csv
[ "$(grep -c 'another submission has that id' out)" -eq 1079999 ]

# The same rows are all held, since their mandates aren't registered yet, and then are recorded.
rm -r data
expect_last_line 'the register is ready' init
expect_last_line '0 recorded, 0 already recorded, 2160000 held, 0 dismissed' \
  batch --hold collections.csv
expect_last_line '10000 recorded, 0 already recorded' import mandates.csv
expect_last_line '1000 marked as lapsed' lapse
[ "$(grep -c ' waits for H' out)" -eq 9000 ]
expect_last_line 'recorded: H2160000 is dismissed' \
  dismiss $(seq -f 'H%.0f' 2151001 2160000) --reason 'sent in error'
expect_last_line '2151000 recorded, 0 held' retry
expect_last_line 'row,mandate,collection,event,amount,date,reason' held
"$PROGRAM" held --all > out
[ "$(wc -l < out)" -eq 2160001 ]
