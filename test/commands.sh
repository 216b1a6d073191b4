#!/bin/sh
# One caller at a time, and what comes of its command.
set -eu
. "$(dirname "$0")/helpers.sh"

hello='echo ran >> runs; echo hello > "$BUILD_ONCE_OUT"'

new_case reused
expect_exit 0 build-once a.txt -- sh -c "$hello"
path=$(cat out)
expect_same "$(cd /; cat "$path")" hello
expect_same "$(build-once a.txt -- sh -c "$hello")" "$path"
expect_same "$(cat runs)" ran

# A name needn't be UTF-8, and may be as long as any file's.
new_case odd_names
for name in "$(printf 'caf\351 x')" "$(printf '%0255d' 0)"; do
  path=$(build-once "$name" -- sh -c "$hello")
  expect_same "${path##*/}:$(cat "$path")" "$name:hello"
done

# An output can be the program that builds another.
new_case built_program
tool=$(build-once tool -- sh -c 'cd "${BUILD_ONCE_OUT%/*}"; printf "#!/bin/sh\n$0" > tool; chmod +x tool' "$hello")
expect_same "$(cat "$(build-once made -- "$tool")")" hello

new_case missing_program
expect_exit 1 build-once a -- no-such-program
expect_text err 'no such file or folder'

new_case crash
expect_exit 1 build-once a -- sh -c 'echo half > "$BUILD_ONCE_OUT"; kill -SEGV $$'
expect_text err 'killed by signal 11'

new_case symbolic_link
echo 1 > schema
expect_exit 1 build-once a -- sh -c 'ln -s "$PWD/schema" "$BUILD_ONCE_OUT"'
expect_text err 'regular file'

# An output that was made as a hard link keeps its contents and mode when the next build reuses the
# other name.
new_case hard_link
linked='cat source > other; chmod 750 other; ln other "$BUILD_ONCE_OUT"'
echo first > source
path=$(build-once linked source -- sh -c "$linked")
echo second > source
expect_exit 0 build-once linked source -- sh -c "$linked"
expect_same "$(cat "$path") $(stat -c %a "$path") $(cat "$(cat out)" err)" 'first 750 second'

# A process that's still writing when the command exits gets a moment to finish, and no more.
new_case straggler
late='exec > "$BUILD_ONCE_OUT" 2>&1; echo first; (sleep $0; echo second) &'
expect_same "$(cat "$(build-once a -- sh -c "$late" 0.1)" | tr -d "\n")" firstsecond
expect_exit 1 build-once a -- sh -c "$late" 60
expect_text err 'left a process running'

# If the command failed as well, that's the better reason to give.
new_case straggler_and_failure
expect_exit 1 build-once a -- sh -c 'sleep 60 & exit 7'
expect_text err 'a failed: the command exited with 7'

# Nothing is published if the process that tracks the command is killed, and so can't say how it ended.
# That process is the command's parent.
new_case killed_tracker
expect_exit 1 build-once a -- sh -c 'echo half > "$BUILD_ONCE_OUT"; kill -KILL $PPID'
expect_same "$(cat out)" ''
expect_same "$(cat "$(build-once a -- sh -c "$hello")")" hello

# That kill may come before the start is even reported. Once the command's output shows, it has been.
new_case killed_tracker_later
expect_exit 1 build-once a -- sh -c 'echo half > "$BUILD_ONCE_OUT"; echo started
  until grep -q started err; do sleep 0.05; done; kill -KILL $PPID'
expect_text err 'a failed: the command was killed by signal 9'

# However its command ended, no build above has left anything in its store's work folder.
for work in "$top"/*/.build-once/work; do expect_same "$work: $(ls "$work")" "$work: "; done
