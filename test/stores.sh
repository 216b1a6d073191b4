#!/bin/sh
# A call that a build started, and the store that it would use.
set -eu
. "$(dirname "$0")/helpers.sh"

write='echo ran >> runs; echo g > "$BUILD_ONCE_OUT"'

# Each build goes to the other's folder, and asks for the other's output with no variables.
new_case circle
mkdir x y
cross="touch ../started.\$0; cd ..; $gate; cd \$1; timeout 10 env -i \"\$PROGRAM\" \$2 -- true; exit \$?"
(cd x; start ../a a -- sh -c "$cross" a y b; wait) &
(cd y; start ../b b -- sh -c "$cross" b x a; wait) &
for name in a b; do wait_for test -e started.$name; done
touch go
wait
expect_text a.err 'a failed: the command exited with 2'
expect_text b.err 'b failed: the command exited with 2'

# With no variables, a call may use its build's store, and no other.
new_case cleared
mkdir sub
expect_exit 1 build-once try -- sh -c '
  env -i "$PROGRAM" here -- /bin/sh -c "$0"; here=$?
  cd sub
  env -i "$PROGRAM" there -- /bin/sh -c "$0"; echo "here-$here-there-$?"' "$write"
expect_text err here-0-there-2
expect_same "$(ls -A sub)" ''

# Nor does it build again a file that's in the store that BUILD_ONCE_DIR names.
new_case again
expect_exit 0 env BUILD_ONCE_DIR=store build-once had -- sh -c "$write"
expect_exit 1 env BUILD_ONCE_DIR=store build-once a -- env -i "$PROGRAM" had -- sh -c "$write"
expect_text err 'a failed: the command exited with 2'
expect_same "$(echo $(cat runs; ls -A))" 'ran err out runs store'

# Whatever a call inherits, it gets its file from its build's store, or is refused and leaves nothing.
new_case inherited
store=$(pwd -P)/.build-once
mkdir sub
touch file
ln -s .build-once link
expect_exit 0 env BUILD_ONCE_DIR=other build-once o -- sh -c "$write"
expect_exit 0 build-once o -- sh -c "$write"
mv out own_path
echo 'folder=$1; shift; cd $folder; exec env "$@"' > call

# Only root can see the descriptors of the process that tracks a command, so it tries without, too.
unprivileged=
if setpriv --bounding-set -sys_ptrace true 2> /dev/null; then
  unprivileged='setpriv --bounding-set -sys_ptrace'
fi

# expect_calls ANSWER 'FOLDER VARIABLE...'...: each is a call from b, which is inside a.
expect_calls() {
  answer=$1
  shift
  for call in "$@"; do
    for launch in 'exec "$@"' 'exec "$@" 100>&-' 'exec "$@" 100< file' '"$@" 100>&-; exit' \
      'exec 100>&-; (setsid "$@" &) | cat'; do
      for limit in '' ${unprivileged:+"$unprivileged"}; do
        echo "trying: $limit $launch $call"
        expect_exit 1 $limit build-once a -- build-once b -- bash -c "exec > got; $launch" - \
          sh call $call "$PROGRAM" o -- sh -c "$write"
        if [ $answer = shared ]; then cmp got own_path; continue; fi

        expect_same "$(cat got)$(head -n 1 err)" "build-once: this call is part of the build of b, \
and can't use any store but $store (pass on BUILD_ONCE_PARENT_DIR)"
        case $launch in *setsid*) ;; *) expect_text err 'b failed: the command exited with 2' ;; esac
      done
    done
  done
}

expect_calls shared sub '. -i' 'sub BUILD_ONCE_DIR=../other' 'sub -i BUILD_ONCE_DIR=../link' \
  'sub BUILD_ONCE_PARENT_DIR=../.build-once/'
expect_calls refused 'sub -i' 'sub -u BUILD_ONCE_PARENT_DIR' 'sub BUILD_ONCE_PARENT_DIR=' \
  '. -i BUILD_ONCE_DIR=new' '. -i BUILD_ONCE_DIR=other' '. -i BUILD_ONCE_DIR=.build-once/inner' \
  '. BUILD_ONCE_PARENT_DIR=new/deep' '. BUILD_ONCE_PARENT_DIR=file/below' \
  '. BUILD_ONCE_PARENT=o BUILD_ONCE_PARENT_DIR=other'
expect_same "$(echo $(cat runs; ls -A sub; ls))" 'ran ran call err file got link other out own_path runs sub'
[ ! -e .build-once/inner ] || fail 'a store was made in the store'

# A process that outlives its build's tracker is still part of it, and so is one that it starts.
new_case orphan
mkdir sub
orphan="$gate"'; cd sub; env -i "$PROGRAM" o -- true 100>&-; echo $? > ../code'
expect_exit 1 build-once a -- sh -c 'bash -c "$0" > /dev/null 2> orphan.err & kill -KILL $PPID' "$orphan"
touch go
wait_for test -s code
expect_same "$(cat code; ls -A sub)" 2
expect_text orphan.err 'part of the build of a'

# Nothing is guessed from a variable, or from a file that a script has open.
new_case unrelated
start a a -- sh -c "touch started; $gate"
wait_for test -e started
mkdir names
expect_exit 0 env BUILD_ONCE_PARENT=a BUILD_ONCE_DIR=other build-once o -- sh -c "$write"
for opened in '100> names/a' '7< .build-once/names/a'; do
  expect_exit 0 bash -c "exec $opened; BUILD_ONCE_DIR=other \"\$@\"; exit" - build-once o -- sh -c "$write"
done
touch go
wait
