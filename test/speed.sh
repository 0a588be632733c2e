#!/bin/sh
# Checks that caution takes at most five times as long as sharing in the built program, $PROGRAM,
# when every one of 64 queues has a run that's waiting for lenders.
set -eu

# awk's own random numbers differ from one awk to the next.
helpers='
  function between(low, high) {
    seed = seed * 16807 % 2147483647
    return low + seed % (high - low + 1)
  }

  function cell(id, cores, pages) { print "cell c" id " cores=" cores " pages=" pages }

  function run(home, tasks, pages, ticks) {
    print "run r" runs++ " home=c" home " tasks=" tasks " pages=" pages " ticks=" ticks
  }'

# seconds WORKLOAD POLICY, which leaves the report in the file POLICY
# It counts processor time, since other scripts run beside this one.
seconds() {
  (ulimit -t 30; "$PROGRAM" run "$1" --policy "$2" > "$2" && times > used) || return 1
  awk -F '[ms ]+' 'NR == 2 { print 60 * $1 + $2 + 60 * $3 + $4 }' used
}

# A busy machine can spoil one timing, so there are three tries.
check_speed() {
  for _ in 1 2 3; do
    sharing=$(seconds "$1" sharing)
    cautious=$(seconds "$1" cautious) || { echo "$1: caution didn't finish"; return 1; }
    echo "$1: $cautious seconds with caution, and $sharing with sharing"
    if awk "BEGIN { exit !($cautious <= 5 * $sharing) }"; then return; fi
  done

  return 1
}

# The checksums are of the reports that choosing each run's lenders at every event gives.
check_report() {
  test "$(tr -s ' ' < cautious | cksum)" = "$1" || { echo "a run was placed differently"; exit 1; }
}

awk "$helpers"'BEGIN {
  for (id = 0; id < 64; id++) cell(id, 16, 200000)
  for (id = 1; id < 64; id++) { run(id, 8, 1, 1000000); run(id, 500, 1, 5) }
  for (n = 0; n < 100000; n++) run(0, 16, 1, 5)
}' > wide-runs
check_speed wide-runs
check_report "3475703050 6079170"

awk -v seed=1 "$helpers"'BEGIN {
  for (id = 0; id < 64; id += 2) { cell(id, 1, 100000); cell(id + 1, 64, 10) }
  for (n = 0; n < 100000; n++) {
    home = between(0, 63); tasks = between(2, 64); pages = between(11, 200)
    run(home, tasks, pages, between(1, 60))
  }
}' > one-lender
check_speed one-lender
check_report "598115526 7328491"

# Long runs keep part of most cells busy, and a wide run waits behind each. It lacks cores, or pages
# too, and short runs go by on the other cells.
held_up='BEGIN {
  cores = between(8, 32); quick = between(1, 4)
  for (id = 0; id < 64; id++) cell(id, cores, 200000)
  for (id = quick; id < 64; id++) {
    run(id, int(cores / 2) + between(-1, 1), 1, 1000000)
    run(id, between(20, 30) * cores, between(0, 1) * 200000 + 1, 5)
  }

  for (n = 0; n < 100000; n++) {
    home = between(0, quick - 1); tasks = between(1, cores)
    run(home, tasks, 1, between(1, 9))
  }
}'

# Most runs are wider than their homes, and the cells may differ.
crowded='BEGIN {
  fewest = between(1, 16); most = fewest * between(1, 4); widest = most * between(2, 12)
  for (id = 0; id < 64; id++) cell(id, between(fewest, most), 100000)
  for (n = 0; n < 100000; n++) {
    home = between(0, 63); tasks = between(1, widest); pages = between(1, 200)
    run(home, tasks, pages, between(1, 60))
  }
}'

for seed in 20270109 31415926 27182818; do
  awk -v seed="$seed" "$helpers$held_up" > "held-up-$seed"
  check_speed "held-up-$seed"
  awk -v seed="$seed" "$helpers$crowded" > "crowded-$seed"
  check_speed "crowded-$seed"
done
