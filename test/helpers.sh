# What the scripts share. Each runs in an empty folder, with the built program in $PROGRAM.
mkdir bin
ln -s "$PROGRAM" bin/build-once
PATH=$PWD/bin:$PATH
unset BUILD_ONCE_DIR

fail() { echo "$*"; exit 1; }

# expect_exit CODE COMMAND...: runs the command, and saves what it prints in the files out and err.
expect_exit() {
  expected_code=$1
  shift
  code=0
  "$@" > out 2> err || code=$?
  [ "$code" = "$expected_code" ] || fail "$*: exited with $code, not $expected_code: $(cat err)"
}

# expect_text FILE TEXT
expect_text() { grep -qF -- "$2" "$1" || fail "expected '$2' in $1, but got: $(cat "$1")"; }

# expect_same ACTUAL EXPECTED
expect_same() { [ "$1" = "$2" ] || fail "expected '$2', but got '$1'"; }
