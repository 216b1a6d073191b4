#!/bin/sh
# A large input, many inputs, and a long circle.
set -eu
. "$(dirname "$0")/helpers.sh"

# The last byte counts as much as the first.
truncate -s 500M big
for byte in a b; do
  printf $byte >> big
  expect_same "$(cat "$(build-once end big -- sh -c 'tail -c 1 big > "$BUILD_ONCE_OUT"')")" $byte
done

# So does a program's, though it isn't listed.
cp /bin/sh shell
truncate -s 200M shell
for byte in a b; do
  printf $byte >> shell
  expect_same "$(cat "$(build-once end -- ./shell -c 'tail -c 1 shell > "$BUILD_ONCE_OUT"')")" $byte
done

mkdir many
(cd many; touch $(seq 10000))
expect_exit 1 build-once all many/* -- sh -c 'echo edit > many/9999; echo > "$BUILD_ONCE_OUT"'
expect_text err 'the input many/9999 changed'

# A build that makes more changes beside its input than the system will queue is still watched.
busy='for _ in $(seq 10); do touch $(seq 2000); sleep 0.1; done; echo > "$BUILD_ONCE_OUT"'
expect_exit 0 build-once busy many/1 -- sh -c "$busy"
expect_same "$(cat err)" ''
expect_exit 1 build-once busy many/1 -- sh -c "$busy; mv many away; mv away many"
expect_text err 'the input many/1 changed'

echo 'next=$((($1 + 1) % 100)); build-once $next -- sh link $next' > link
expect_exit 1 build-once 0 -- sh link 0
expect_same "$(head -n 1 err)" "build-once: circular wait: 99 -> $(seq -s ' -> ' 0 99)"
