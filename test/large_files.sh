# The CSV files from which large.sh and turns.sh make their registers. They cover the ten years before
# this one. With no #! line, this file isn't run as a test.
first_year=$(($(date +%Y) - 10))

# Prints a file for `import` with $1 mandates, from M0 on. $2 is their last collection, if any.
mandates_file() {
  awk -v count="$1" -v first=$first_year -v last="${2:-}" 'BEGIN {
    print "mandate,debtor,account,creditor_ref,signed" (last ? ",last_collected" : "")
    for (i = 0; i < count; i++) {
      printf "M%d,Customer %d,DE%020d,GYM-1,%d-01-01%s\n", i, i, i, first, (last ? "," last : "")
    }
  }'
}

# Prints a file for `batch` in which the first $1 mandates submit and settle a collection each month.
collections_file() {
  awk -v count="$1" -v first=$first_year 'BEGIN {
    print "mandate,collection,event,amount,date"
    for (y = first; y < first + 10; y++) for (m = 1; m <= 12; m++) for (i = 0; i < count; i++) {
      printf "M%d,C%d-%d,submitted,12.50,%d-%02d-02\n", i, y, m, y, m
      printf "M%d,C%d-%d,settled,,%d-%02d-05\n", i, y, m, y, m
    }
  }'
}
