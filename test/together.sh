#!/bin/sh
# Many callers at once, with real locks and real kills.
set -eu
. "$(dirname "$0")/helpers.sh"

new_case crowd
for i in $(seq 100); do start $i a -- sh -c "echo ran >> runs; $gate; echo whole > \$BUILD_ONCE_OUT"; done
wait_for callers_in_rounds 100
touch go
wait
expect_same "$(sort -u ./*.code) $(cat runs) $(shared_output)" '0 ran whole'

new_case failure
for i in $(seq 20); do start $i a -- sh -c "echo ran >> runs; echo oops >&2; $gate; exit 7"; done
wait_for callers_in_rounds 20
touch go
wait
expect_same "$(sort -u ./*.code) $(cat runs ./*.out)" '1 ran'
printf 'oops\nbuild-once: a failed: the command exited with 7\n' > expected
for i in $(seq 20); do cmp expected $i.err; done

new_case loud
for i in 1 2; do start $i a -- sh -c "$gate; head -c 20000000 /dev/zero; echo oops; exit 7"; done
wait_for callers_in_rounds 2
touch go
wait
expect_same "$(cat ./*.err | tr -d '\0' | grep -c '^oops$')" 2
expect_same "$(cat ./*.err | tr -d '\0' | grep -c '18951429 earlier bytes are left out$')" 1

# The script's flock fails if any process of the killed build is still there, such as the sleep that
# has left its session.
script="exec 9> alone; flock -n 9 || exit 9
  echo first > \$BUILD_ONCE_OUT
  [ -e runs ] || { setsid sleep 60 & }
  echo ran >> runs; $gate; echo second >> \$BUILD_ONCE_OUT"

for victim in TERM:process KILL:process KILL:group; do
  new_case $victim
  setsid build-once a -- sh -c "$script" &
  builder=$!
  wait_for_runs 1
  for i in $(seq 10); do start $i a -- sh -c "$script"; done
  wait_for callers_in_rounds 11
  case $victim in
    *:process) kill -${victim%:*} $builder ;;
    *:group) kill -${victim%:*} -$builder ;;
  esac
  wait_for_runs 2
  touch go
  wait
  expect_same "$(sort -u ./*.code) $(wc -l < runs)" '0 2'
  expect_same "$(shared_output | tr -d '\n')" firstsecond
  expect_same "$(ls .build-once/work)$(ls .build-once/rounds)" ''
done
