#!/bin/sh
# What the calls inside one build get, when the build that they ask for goes wrong.
set -eu
. "$(dirname "$0")/helpers.sh"

# The call that would close a circle exits with 3.
new_case circle
echo 'build-once b -- sh b.sh' > a.sh
echo 'build-once c -- sh c.sh' > b.sh
echo 'build-once a -- true; echo "exit-$?"; exit 1' > c.sh
expect_exit 1 build-once a -- sh a.sh
expect_same "$(cat out; head -n 2 err)" 'build-once: circular wait: c -> a -> b -> c
exit-3'

# A script for a build, which makes three calls at once. Their results go in files, as with `start`.
three_calls='for i in 1 2 3; do
  { build-once o -- sh gen.sh > $i.out 2> $i.err; echo $? > $i.code; } &
done; wait'

new_case shared_failure
echo "echo ran >> runs; echo oops; $gate; exit 7" > gen.sh
start try try -- sh -c "$three_calls"
wait_for callers_in_rounds 4
touch go
wait
expect_same "$(words_in ?.code ?.out runs)" '1 1 1 ran'
for i in 1 2 3; do
  expect_same "$(cat $i.err)" 'oops
build-once: o failed: the command exited with 7'
done

# One of them replaces a killed builder, and starts from an empty draft.
new_case killed_builder
echo "printf first >> \$BUILD_ONCE_OUT; echo ran >> runs; $gate; printf second >> \$BUILD_ONCE_OUT" > gen.sh
start try try -- sh -c "build-once o -- sh gen.sh > killed & echo \$! > pid
  until [ -s runs ]; do sleep 0.05; done; $three_calls"
wait_for callers_in_rounds 5
kill -KILL "$(cat pid)"
wait_for_runs 2
touch go
wait
expect_same "$(words_in killed ?.code runs "$(sort -u ?.out)")" '0 0 0 ran ran firstsecond'

# A failure isn't remembered, and the next build doesn't get its half of a draft.
new_case mended
echo 'echo ran >> runs; [ -e mended ] || { echo half > "$BUILD_ONCE_OUT"; exit 7; }
  echo whole >> "$BUILD_ONCE_OUT"' > gen.sh
expect_exit 1 build-once try -- sh -c 'build-once o -- sh gen.sh; echo $? > codes
  touch mended; build-once o -- sh gen.sh > path; echo $? >> codes; exit 1'
expect_same "$(words_in codes "$(cat path)" runs)" '1 0 whole ran ran'
