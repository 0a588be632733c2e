#!/bin/sh
# Runs the built program, $PROGRAM, on machines of 64 cells, and checks its report from outside.
set -eu

# workload PAGES_PER_CELL RUNS MOST_PAGES_PER_RUN
# The low cells are the busiest, and each eight runs make a river.
workload() {
  awk -v pages="$1" -v runs="$2" -v most="$3" 'BEGIN {
    for (cell = 0; cell < 64; cell++) print "cell c" cell " cores=16 pages=" pages
    for (run = 0; run < runs; run++) {
      printf "run r%d home=c%d tasks=%d pages=%d ticks=%d", run, (run * 37 % 64) * (run % 7 + 2) / 8,
        run * 13 % 20 + 1, run * 7919 % most + 1, run * 31 % 60 + 1
      print (run % 8 ? " reads=r" run - 1 : "")
    }
  }'
}

# Lists the name and the result of each run that finished.
results() {
  awk '/ ran from / { print $1, $NF }' "$1" | sort
}

# check_failure WORKLOAD PAGES_PER_CELL
check_failure() {
  "$PROGRAM" run "$1" --policy cautious > healthy
  "$PROGRAM" run "$1" --policy sharing --fail c63@100 --fail c9@101 --lag 20 > failed
  results healthy > expected
  results failed > survivors
  test "$(wc -l < expected)" -eq "$(grep -c '^run ' "$1")"
  test -s survivors
  test -z "$(comm -13 expected survivors)"  # Each survivor's result is the healthy machine's.

  # The lost runs are just those whose rows name a failed cell.
  grep -E '^r[0-9]' failed > rows
  grep LOST rows > lost
  grep -Ew 'c63|c9' rows | cmp - lost

  owned=$(($(wc -l < survivors)))
  grep -qxF "Pages: $owned owned + $((62 * $2 - owned)) free + $((2 * $2)) lost = $((64 * $2))" failed
}

# check_rerun WORKLOAD, which has to follow its check_failure
check_rerun() {
  "$PROGRAM" run "$1" --policy sharing --fail c63@100 --fail c9@101 --lag 20 --rerun > rerun
  results rerun | cmp - expected  # Each run has just one result, and it's the healthy machine's.

  # Each lost attempt has a new one, and the lost ones are just those that name a failed cell.
  grep -E '^r[0-9]' rerun > rows
  grep LOST rows > lost
  grep -Ew 'c63|c9' rows | cmp - lost
  test "$(grep -c ' #' rows)" -eq "$(wc -l < lost)"
  grep -q "^Rerun: $(grep -c ' #2 ' rows) of " rerun
}

# check_deadline WORKLOAD, which has to follow its check_failure
# Both cells have failed by the deadline, and neither has been noticed.
check_deadline() {
  "$PROGRAM" run "$1" --policy sharing --fail c63@100 --fail c9@101 --lag 20 --deadline 110 > cut
  results cut > ready
  test -s ready
  test -z "$(comm -13 expected ready)"  # Each result is the healthy machine's.
  awk '/ ran from / && $(NF - 2) + 0 > 110 { exit 1 }' cut

  # The lost runs are just those that name a failed cell, and each other is ready or has missed it.
  grep -E '^r[0-9]' cut > rows
  grep LOST rows > lost
  grep -Ew 'c63|c9' rows | cmp - lost
  missed=$(grep -c 'missed the deadline while' rows)
  grep -q "^Runs:  $(($(wc -l < ready) + missed)) of .*, but $missed missed the deadline" cut
}

workload 262144 1000 100000 > many-pages  # This is 64 GiB, in pages of 4 KiB.
check_failure many-pages 262144

workload 781250 100 1000000 > most-pages  # This is the limit of 50,000,000 pages.
check_failure most-pages 781250
check_rerun most-pages
check_deadline most-pages

workload 16384 100000 50 > many-runs
check_failure many-runs 16384
check_rerun many-runs
check_deadline many-runs

workload 4096 2000 1000 > medium
"$PROGRAM" compare medium > comparison
test "$(grep -c 'of 2000 survive' comparison)" -eq 65
"$PROGRAM" compare medium --rerun > comparison
test "$(grep -c '2000 of 2000 survive, done.*2000 of 2000 survive, done' comparison)" -eq 65
"$PROGRAM" compare medium --rerun --deadline 110 > comparison
test "$(grep -c '2000 survive (.* missed the deadline).* missed the deadline)' comparison)" -eq 65
