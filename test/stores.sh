#!/bin/sh
# A call that a build started, and the store that it would use.
set -eu
. "$(dirname "$0")/helpers.sh"

write='echo ran >> runs; echo g > "$BUILD_ONCE_OUT"'

# Each build goes to the other's folder, and asks for the other's output with no variables.
new_case circle
mkdir x y
cross="touch ../started.\$0; cd ..; $gate; cd \$1; timeout 10 env -i \"\$PROGRAM\" \$2 -- true; exit \$?"
(cd x; start ../a a -- sh -c "$cross" a y b; wait) &
(cd y; start ../b b -- sh -c "$cross" b x a; wait) &
for name in a b; do wait_for test -e started.$name; done
touch go
wait
expect_text a.err 'a failed: the command exited with 2'
expect_text b.err 'b failed: the command exited with 2'

# With no variables, a call may use its build's store, and no other.
new_case cleared
mkdir sub
expect_exit 1 build-once try -- sh -c '
  env -i "$PROGRAM" here -- /bin/sh -c "$0"; here=$?
  cd sub
  env -i "$PROGRAM" there -- /bin/sh -c "$0"; echo "here-$here-there-$?"' "$write"
expect_text err here-0-there-2
expect_same "$(ls -A sub)" ''

# Nor does it build again a file that's in the store that BUILD_ONCE_DIR names.
new_case again
expect_exit 0 env BUILD_ONCE_DIR=store build-once had -- sh -c "$write"
expect_exit 1 env BUILD_ONCE_DIR=store build-once a -- env -i "$PROGRAM" had -- sh -c "$write"
expect_text err 'a failed: the command exited with 2'
expect_same "$(echo $(cat runs; ls -A))" 'ran err out runs store'
