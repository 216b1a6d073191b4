#!/bin/sh
# Builds that overlap, and hand their scratch files down to the same output.
set -eu
. "$(dirname "$0")/helpers.sh"

# new_overlap NAME HANDING: each app.sh runs HANDING to set CONF, and asks twice for lib, whose inner
# call lists "$CONF". The build of ID then makes the file ID.has, and waits for the file ID.go. Each build
# of lib adds to runs the ID of the app that it's for, and waits for the file go if the file slow is there.
new_overlap() {
  new_case "$1"
  echo s > schema
  echo 'cp "$CONF" "$BUILD_ONCE_OUT"' > obj.sh
  cat > lib.sh <<END
echo \${APP-none} >> runs; [ ! -e slow ] || $gate
o=\$(build-once obj "\$CONF" -- sh obj.sh) && cp "\$o" "\$BUILD_ONCE_OUT"
END
  cat > app.sh <<END
export APP=\$1 CONF=\$BUILD_ONCE_TMP/conf; $2
build-once lib lib.sh -- sh lib.sh > /dev/null && l=\$(build-once lib lib.sh -- sh lib.sh) || exit 1
touch \$1.has; $(gate_for '$1.go')
cp "\$l" "\$BUILD_ONCE_OUT"
END
}

start_app() { start "$1" "$1" app.sh -- sh app.sh "$1"; }

# Starts release once debug's lib is finished, and returns when release has a lib too.
start_in_turn() {
  start_app debug
  wait_for test -e debug.has
  start_app release
  wait_for test -e release.has
}

# Starts release while debug's lib is being built, and lets that go on once release is waiting for it.
start_while_building() {
  touch slow
  start_app debug
  wait_for grep -qsx debug runs
  start_app release
  wait_for callers_in_rounds 4  # The two apps, and their calls for lib.
  touch go
}

# finish_app ID: lets that build end, and waits until it has.
finish_app() {
  touch "$1.go"
  wait_for test -s "$1.code"
}

# expect_apps CONTENTS [RUNS]: lets both builds end, and checks what debug and release got. RUNS says whom
# lib was built for, which is otherwise once for each of them.
expect_apps() {
  touch debug.go release.go
  wait
  expect_same "$(words_in debug.err release.err debug.code release.code runs)" "0 0 ${2-debug release}"
  expect_same "$(words_in "$(cat debug.out)" "$(cat release.out)")" "$1"
}

new_overlap finished 'echo $1 > "$CONF"'
start_in_turn
expect_apps 'debug release'

new_overlap waiting 'echo $1 > "$CONF"'
start_while_building
wait_for test -e release.has
expect_apps 'debug release'

# Both scratch files are links to one file, and debug ends first.
new_overlap linked 'ln -s "$PWD/schema" "$CONF"'
start_in_turn
finish_app debug
expect_apps 's s'

# However the way to the input goes through a scratch folder, and even if the build that has it is
# killed, the file isn't for another build, or for a call that's in none.
number=0
for handing in 'cp $1.conf "$CONF"' 'ln -s "$PWD/$1.conf" "$CONF"' \
  'cp $1.conf "$CONF"; ln -s "$CONF" $1.link; CONF=$1.link' \
  'ln -s "$PWD/$1.conf" "$CONF"; ln -s "$CONF" $1.link; CONF=$1.link' \
  'ln -s "$PWD" "$CONF"; CONF=$CONF/$1.conf' 'CONF=$BUILD_ONCE_TMP/../../../../../$1.conf' \
  'ln -s "$BUILD_ONCE_TMP" $1.link; CONF=./$1.link/../../../../../$1.conf'; do
  new_overlap way_$((number += 1)) "$handing"
  for name in killed debug release; do echo $name > $name.conf; done
  build-once killed app.sh -- sh app.sh killed &
  wait_for test -e killed.has
  kill -KILL $!

  start_while_building
  wait_for test -e release.has -a -e debug.has
  finish_app debug
  expect_same "$(cat "$(CONF=schema build-once lib lib.sh -- sh lib.sh)")" s
  expect_apps 'debug release' 'killed debug release none'
done

# Two builds inside one don't share either, but do share what follows that one's scratch folder.
for handing in 'echo $1 > "$CONF"' 'CONF=$SITE_CONF'; do
  new_overlap site_$((number += 1)) "$handing"
  cat > site.sh <<'END'
export SITE_CONF=$BUILD_ONCE_TMP/conf; echo site > "$SITE_CONF"
build-once debug app.sh -- sh app.sh debug > /dev/null &
until [ -e debug.has ]; do sleep 0.05; done
touch release.go; r=$(build-once release app.sh -- sh app.sh release)
touch debug.go; wait; cp "$r" "$BUILD_ONCE_OUT"
END
  case $handing in echo*) expected='release 2' ;; *) expected='site 1' ;; esac
  expect_same "$(made site) $(wc -l < runs)" "$expected"
done

# A call that's in no build, and lists a path in a scratch folder, only gets the file that it built.
# It makes no difference whose store that folder is in.
for store in .build-once other; do
  new_overlap "lent$store" 'echo $1 > "$CONF"; echo "$CONF" > lent'
  start_app debug
  wait_for test -e debug.has
  for _ in 1 2; do
    expect_same "$(cat "$(BUILD_ONCE_DIR=$store CONF=$(cat lent) build-once lib lib.sh -- sh lib.sh)")" debug
  done
  touch debug.go
  wait
  expect_same "$(wc -l < runs)" 3
done

# A failure still reaches a waiter from another build.
new_overlap failing 'echo $1 > "$CONF"'
echo 'echo oops; exit 7' >> lib.sh
start_while_building
wait
expect_text release.err 'lib failed: the command exited with 7'
expect_same "$(words_in debug.code release.code runs)" '1 1 debug'
