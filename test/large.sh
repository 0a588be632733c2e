#!/bin/sh
# Runs the built program, $PROGRAM, on machines of 64 cells, and checks its report from outside.
set -eu

# workload PAGES_PER_CELL RUNS MOST_PAGES_PER_RUN
# The low cells are the busiest, and each eight runs make a river.
workload() {
  awk -v pages="$1" -v runs="$2" -v most="$3" 'BEGIN {
    for (cell = 0; cell < 64; cell++) print "cell c" cell " cores=16 pages=" pages
    for (run = 0; run < runs; run++) {
      printf "run r%d home=c%d tasks=%d pages=%d ticks=%d", run, (run * 37 % 64) * (run % 7 + 2) / 8,
        run * 13 % 20 + 1, run * 7919 % most + 1, run * 31 % 60 + 1
      print (run % 8 ? " reads=r" run - 1 : "")
    }
  }'
}

# Lists the name and the result of each run that finished.
results() {
  awk '/ ran from / { print $1, $NF }' "$1" | sort
}

# healthy_results WORKLOAD
# Lists the results on a machine where nothing fails, which has one for every run.
healthy_results() {
  "$PROGRAM" run "$1" --policy cautious > healthy
  test "$(results healthy | wc -l)" -eq "$(grep -c '^run ' "$1")"
  results healthy
}

# run_with_failures WORKLOAD [OPTION...]
# Prints the report, in which the lost rows have to be just those that name a failed cell.
run_with_failures() {
  "$PROGRAM" run "$@" --policy sharing --fail c63@100 --fail c9@101 --lag 20 > report
  grep -E '^r[0-9]' report > rows
  grep LOST rows > lost
  grep -Ew 'c63|c9' rows | cmp - lost >&2
  cat report
}

# check_failure WORKLOAD HEALTHY_RESULTS PAGES_PER_CELL
check_failure() {
  run_with_failures "$1" > failed
  results failed > survivors
  test -s survivors
  test -z "$(comm -13 "$2" survivors)"  # Each survivor's result is the healthy machine's.

  owned=$(($(wc -l < survivors)))
  grep -qxF "Pages: $owned owned + $((62 * $3 - owned)) free + $((2 * $3)) lost = $((64 * $3))" failed
}

# check_rerun WORKLOAD HEALTHY_RESULTS
check_rerun() {
  run_with_failures "$1" --rerun > rerun
  results rerun | cmp - "$2"  # Each run has just one result, and it's the healthy machine's.

  # Each lost attempt has a new one.
  test "$(grep -c ' #' rerun)" -eq "$(grep -c LOST rerun)"
  grep -q "^Rerun: $(grep -c ' #2 ' rerun) of " rerun
}

# check_deadline WORKLOAD HEALTHY_RESULTS
# Both cells have failed by the deadline, and neither has been noticed.
check_deadline() {
  run_with_failures "$1" --deadline 110 > cut
  results cut > ready
  test -s ready
  test -z "$(comm -13 "$2" ready)"  # Each result is the healthy machine's.
  awk '/ ran from / && $(NF - 2) + 0 > 110 { exit 1 }' cut

  # Each run that isn't lost is ready or has missed the deadline.
  missed=$(grep -c 'missed the deadline while' cut)
  grep -q "^Runs:  $(($(wc -l < ready) + missed)) of .*, but $missed missed the deadline" cut
}

workload 262144 1000 100000 > many-pages  # This is 64 GiB, in pages of 4 KiB.
healthy_results many-pages > expected
check_failure many-pages expected 262144

workload 781250 100 1000000 > most-pages  # This is the limit of 50,000,000 pages.
healthy_results most-pages > expected
check_failure most-pages expected 781250
check_rerun most-pages expected
check_deadline most-pages expected

workload 16384 100000 50 > many-runs
healthy_results many-runs > expected
check_failure many-runs expected 16384
check_rerun many-runs expected
check_deadline many-runs expected

workload 4096 2000 1000 > medium
"$PROGRAM" compare medium > comparison
test "$(grep -c 'of 2000 survive' comparison)" -eq 65
"$PROGRAM" compare medium --rerun > comparison
test "$(grep -c '2000 of 2000 survive, done.*2000 of 2000 survive, done' comparison)" -eq 65
"$PROGRAM" compare medium --rerun --deadline 110 > comparison
test "$(grep -c '2000 survive (.* missed the deadline).* missed the deadline)' comparison)" -eq 65
