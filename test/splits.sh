#!/bin/sh
# Checks that a split costs about the same however it's written. It compares the processor's time
# for two commands, which doesn't depend much on how fast or how busy the machine is.
set -eu

# Runs one strategy with these options, and puts its row in `row`. Prints the microseconds that it
# took for each tick of the job, since a split may make the job itself longer.
cost() {
  ("$PROGRAM" --strategy same "$@" > out; times > spent)
  tail -n 1 out > row
  awk -F '[ms ]' -v ticks="$(awk '{ print $7 }' row)" \
    'NR == 2 { printf "%d\n", 1000000 * (60 * $1 + $2) / ticks }' spent
}

# Takes the options of a command, and makes it the one that later ones are compared with.
compare_with() {
  usual=$(cost "$@")
  mv row usual_row
}

# Takes a description and options.
expect_as_cheap() {
  what=$1
  shift
  spent=$(cost "$@")
  if [ "$spent" -gt $((3 * usual)) ]; then
    echo "$what took $spent us a tick, against $usual"
    failed=1
  fi
}

expect_as_cheap_and_the_same() {
  expect_as_cheap "$@"
  diff usual_row row
}

failed=0

compare_with --computers 160 --split all@0
expect_as_cheap_and_the_same 'a group for each computer' \
  --computers 160 --split "$(seq -s/ 0 159)@0"
expect_as_cheap_and_the_same 'a split for each computer' \
  --computers 160 $(seq -f '--split %g@0' 0 159)

compare_with --computers 100 --drive 0 --split all@0-10000
expect_as_cheap_and_the_same 'a wait for the drive' \
  --computers 100 --drive 0 --split "$(seq -s/ 0 99)@0-10000"

compare_with --computers 1500 --maps 1 --split 0@0
expect_as_cheap_and_the_same 'one large group' \
  --computers 1500 --maps 1 --split "$(seq -s, 1 1499)@0"
expect_as_cheap 'two halves' \
  --computers 1500 --maps 1 --split "$(seq -s, 0 749)/$(seq -s, 750 1499)@0"

compare_with --computers 1000
for seed in 1 2 3; do
  expect_as_cheap "random splits with seed $seed" --computers 1000 --random-splits 3 --seed $seed
done

exit $failed
