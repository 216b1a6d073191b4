# What the scripts share. Each runs in an empty folder, with the built program in $PROGRAM.
mkdir bin
ln -s "$PROGRAM" bin/build-once
PATH=$PWD/bin:$PATH
unset BUILD_ONCE_DIR BUILD_ONCE_PARENT BUILD_ONCE_PARENT_DIR
top=$PWD

fail() { echo "$*"; exit 1; }

# expect_exit CODE COMMAND...: runs the command, and saves what it prints in the files out and err.
expect_exit() {
  expected_code=$1
  shift
  code=0
  "$@" > out 2> err || code=$?
  [ "$code" = "$expected_code" ] || fail "$*: exited with $code, not $expected_code: $(cat err)"
}

# expect_text FILE TEXT
expect_text() { grep -qF -- "$2" "$1" || fail "expected '$2' in $1, but got: $(cat "$1")"; }

# expect_same ACTUAL EXPECTED
expect_same() { [ "$1" = "$2" ] || fail "expected '$2', but got '$1'"; }

# words_in FILE...: prints all that's in the files on one line, with one space between words.
words_in() { echo $(cat "$@"); }

# expect_inputs PATH LINES: what --inputs prints, on one line and without this folder's path.
expect_inputs() {
  expect_exit 0 build-once --inputs "$1"
  expect_same "$(echo $(LC_ALL=C sed "s| $(pwd -P)/| |" out err))" "$2"
}

# wait_for TEST...: waits up to a minute for the test to pass.
wait_for() {
  for _ in $(seq 1200); do
    if "$@"; then return; fi
    sleep 0.05
  done
  fail "still not true: $*"
}

# A test's command adds a line to the file runs each time that it's run.
has_run() { [ -e runs ] && [ "$(wc -l < runs)" -ge "$1" ]; }

# wait_for_runs N: waits until commands have been run at least N times.
wait_for_runs() { wait_for has_run "$1"; }

# new_case NAME: moves to an empty folder.
new_case() { mkdir "$top/$1"; cd "$top/$1"; }

# new_project NAME: a new case, where site asks for bundle, which asks for client, which lists schema.
new_project() {
  new_case "$1"
  echo 1 > schema
  echo 'cat schema > "$BUILD_ONCE_OUT"' > client.sh
  echo 'echo ran >> runs; c=$(build-once client schema -- sh client.sh) && cp "$c" "$BUILD_ONCE_OUT"' > bundle.sh
  echo 'b=$(build-once bundle -- sh bundle.sh) && cp "$b" "$BUILD_ONCE_OUT"' > site.sh
}

# made NAME: the contents of the output that NAME.sh builds.
made() { cat "$(build-once "$1" -- sh "$1.sh")"; }

# gate_for FILE: prints a line for a build's script. That waits up to a minute for the file, so that the
# test decides when the build goes on. Most builds wait for the file go.
gate_for() { echo "for _ in \$(seq 1200); do [ -e $1 ] && break; sleep 0.05; done"; }
gate=$(gate_for go)

# start ID ARGUMENT...: calls the tool in the background. Its results go in ID.out, ID.err and ID.code.
start() {
  id=$1
  shift
  (
    code=0
    build-once "$@" > "$id.out" 2> "$id.err" || code=$?
    echo $code > "$id.code"
  ) &
}

# shared_output: the contents of the file that all the started calls got. If their paths differ, there's
# no file of that name, and this prints nothing.
shared_output() { cat "$(sort -u ./*.out)"; }

# callers_in_rounds N: whether N calls from this folder have joined a round, and so have its file open.
callers_in_rounds() {
  [ "$(ls -l /proc/[0-9]*/fd 2> /dev/null | grep -cF "$(pwd -P)/.build-once/rounds/")" = "$1" ]
}

# The kinds of thing that `plant` makes.
kinds='file unreadable locked pipe folder link_out link_to_nothing link_to_itself'

# plant KIND PATH: makes a file that isn't the tool's. A locked one is a link to the file held.
plant() {
  case $1 in
    file) printf '\377\n' > "$2" ;;
    unreadable) echo mine > "$2"; chmod 0 "$2" ;;
    locked) ln held "$2" ;;
    pipe) mkfifo "$2" ;;
    folder) mkdir -p "$2/builder" ;;
    link_out) ln -s / "$2" ;;
    link_to_nothing) ln -s nothing "$2" ;;
    link_to_itself) ln -s "./${2##*/}" "$2" ;;
  esac
}
