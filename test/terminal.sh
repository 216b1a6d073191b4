#!/bin/sh
# A builder that's started from a terminal.
set -eu
. "$(dirname "$0")/helpers.sh"

if ! script -qec true /dev/null < /dev/null > /dev/null 2>&1; then
  echo "it needs util-linux's script, and a pseudo-terminal" > "$SKIP_FILE"
  exit 0
fi

# in_terminal LINE: runs it in the foreground of a new terminal. What's written to the pipe `keys` is
# typed there, and its exit code goes in the file `code`.
in_terminal() {
  [ -e keys ] || mkfifo keys
  code=0
  SHELL=/bin/sh timeout 60 script -qec "true < /dev/tty && $1" /dev/null 0<> keys > screen || code=$?
  echo $code > code
}

new_case asking
echo 'read -r who < /dev/tty || who=nobody; echo $who > "$BUILD_ONCE_OUT"' > g.sh
for command in 'sh g.sh' 'timeout 5 sh g.sh'; do
  in_terminal "build-once a -- $command > out 2> err"
  [ "$(cat code)" = 0 ] || fail "$command: $(cat err)"
  expect_same "$(cat "$(cat out)")" nobody
done
