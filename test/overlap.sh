#!/bin/sh
# Builds that overlap, and hand their scratch files down to the same output.
set -eu
. "$(dirname "$0")/helpers.sh"

# new_overlap NAME HANDING: each app.sh runs HANDING to set CONF, and asks twice for lib, whose inner
# call lists "$CONF". The build of ID then waits for the file ID.go.
new_overlap() {
  new_case "$1"
  echo s > schema
  echo 'cp "$CONF" "$BUILD_ONCE_OUT"' > obj.sh
  cat > lib.sh <<END
echo ran >> runs; [ ! -e slow ] || $gate
o=\$(build-once obj "\$CONF" -- sh obj.sh) && cp "\$o" "\$BUILD_ONCE_OUT"
END
  cat > app.sh <<END
export CONF=\$BUILD_ONCE_TMP/conf; $2
build-once lib lib.sh -- sh lib.sh > /dev/null && l=\$(build-once lib lib.sh -- sh lib.sh) || exit 1
touch \$1.has; $(echo "$gate" | sed 's/-e go/-e $1.go/')
cp "\$l" "\$BUILD_ONCE_OUT"
END
}

start_app() { start "$1" "$1" app.sh -- sh app.sh "$1"; }

# expect_apps CONTENTS: what debug and release got. Each of them has built lib once.
expect_apps() {
  expect_same "$(echo $(cat debug.err release.err debug.code release.code runs))" '0 0 ran ran'
  expect_same "$(echo $(cat "$(cat debug.out)" "$(cat release.out)"))" "$1"
}

# debug's lib is finished when release asks.
new_overlap finished 'echo $1 > "$CONF"'
start_app debug
wait_for test -e debug.has
start_app release
wait_for test -e release.has
touch debug.go release.go
wait
expect_apps 'debug release'

# release waits for it.
new_overlap waiting 'echo $1 > "$CONF"'
touch slow
start_app debug
wait_for test -e runs
start_app release
wait_for callers_in_rounds 4
touch go
wait_for test -e release.has
touch debug.go release.go
wait
expect_apps 'debug release'

# Both scratch files are links to one file, and debug ends first.
new_overlap linked 'ln -s "$PWD/schema" "$CONF"'
start_app debug
wait_for test -e debug.has
start_app release
wait_for test -e release.has
touch debug.go
wait_for test -s debug.code
touch release.go
wait
expect_apps 's s'
