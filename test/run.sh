#!/bin/sh
# One caller at a time, with real commands.
set -eu
. "$(dirname "$0")/helpers.sh"

hello='echo ran >> runs; echo hello > "$BUILD_ONCE_OUT"'
expect_exit 0 build-once a.txt -- sh -c "$hello"
path=$(cat out)
expect_same "$(cd /; cat "$path")" hello
expect_same "$(build-once a.txt -- sh -c "$hello")" "$path"
expect_same "$(cat runs)" ran

# A name needn't be UTF-8, and may be as long as any file's.
for name in "$(printf 'caf\351 x')" "$(printf '%0255d' 0)"; do
  path=$(build-once "$name" -- sh -c "$hello")
  expect_same "${path##*/}:$(cat "$path")" "$name:hello"
done

# An output can be the program that builds another.
tool=$(build-once tool -- sh -c 'cd "${BUILD_ONCE_OUT%/*}"; printf "#!/bin/sh\n$0" > tool; chmod +x tool' "$hello")
expect_same "$(cat "$(build-once made -- "$tool")")" hello

expect_exit 1 build-once a -- no-such-program
expect_text err 'no such file or folder'

expect_exit 1 build-once a -- sh -c 'echo half > "$BUILD_ONCE_OUT"; kill -SEGV $$'
expect_text err 'killed by signal 11'

expect_exit 1 build-once a -- sh -c 'ln -s "$PWD/runs" "$BUILD_ONCE_OUT"'
expect_text err 'regular file'

# An output that was made as a hard link keeps its contents and mode when the next build reuses the
# other name.
linked='cat source > scratch; chmod 750 scratch; ln scratch "$BUILD_ONCE_OUT"'
echo first > source
path=$(build-once linked source -- sh -c "$linked")
echo second > source
expect_exit 0 build-once linked source -- sh -c "$linked"
expect_same "$(cat "$path") $(stat -c %a "$path") $(cat "$(cat out)" err)" 'first 750 second'

# A process that's still writing when the command exits gets a moment to finish, and no more.
late='exec > "$BUILD_ONCE_OUT" 2>&1; echo first; (sleep $0; echo second) &'
expect_same "$(cat "$(build-once a -- sh -c "$late" 0.1)" | tr -d "\n")" firstsecond
expect_exit 1 build-once a -- sh -c "$late" 60
expect_text err 'left a process running'

# If the command failed as well, that's the better reason to give.
expect_exit 1 build-once a -- sh -c 'sleep 60 & exit 7'
expect_text err 'a failed: the command exited with 7'

# Nothing is published if the process that tracks the command is killed, and so can't say how it ended.
expect_exit 1 build-once a -- sh -c 'echo half > "$BUILD_ONCE_OUT"; kill -KILL $PPID'
expect_same "$(cat out)" ''

# That kill may come before the start is even reported. Once the command's output shows, it has been.
expect_exit 1 build-once a -- sh -c 'echo half > "$BUILD_ONCE_OUT"; echo started
  until grep -q started err; do sleep 0.05; done; kill -KILL $PPID'
expect_text err 'a failed: the command was killed by signal 9'

expect_same "$(ls .build-once/work)" ''

# An edit is noticed even if the contents and the modification time are put back.
echo old > in
expect_exit 1 build-once b in -- sh -c 'cp -p in kept; echo new > in; cp in "$BUILD_ONCE_OUT"; cp -p kept in'
expect_text err 'the input in changed during the build'

# So is a link that led elsewhere for a while.
ln -s in link
expect_exit 1 build-once b link -- sh -c 'ln -sf runs link; cp link "$BUILD_ONCE_OUT"; ln -sf in link'
expect_text err 'the input link changed during the build'
expect_same "$(cat "$(build-once b link -- sh -c 'cp link "$BUILD_ONCE_OUT"')")" old

# That goes for a link that's reached through another, and for one that stands for a folder.
mkdir v1 v2
echo 1 > v1/f
echo 2 > v2/f
ln -s v1 current
ln -s ../current/f v2/near
ln -s "$PWD/v2/near" far
for swap in 'current v2 v1' 'v2/near f ../current/f'; do
  expect_exit 1 build-once c far -- sh -c 'ln -sfn $2 $1; cp far "$BUILD_ONCE_OUT"; ln -sfn $3 $1' - $swap
  expect_text err 'the input far changed during the build'
done

# So is a real folder that was swapped for another, and swapped back.
swap='mv v1 away; mv v2 v1; cp v1/f "$BUILD_ONCE_OUT"; mv v1 v2; mv away v1'
expect_exit 1 build-once c v1/f -- sh -c "$swap"
expect_text err 'the input v1/f changed during the build'

# Other changes in those folders don't count.
copy='touch v1/new v2/new; touch -m v1; chmod 700 v1; ln -s v2 unrelated; cp far "$BUILD_ONCE_OUT"'
expect_same "$(cat "$(build-once c far current/../in -- sh -c "$copy")")" 1

# The system's own links work too, and a loop of links is refused.
expect_exit 0 build-once d /proc/self/cwd/far -- sh -c "$hello"
expect_same "$(cat err)" ''
ln -s loop loop
expect_exit 2 build-once d loop -- true

# However an input is spelled, the command reads the file that the caller meant, or the call is
# refused. It doesn't get the caller's descriptors.
ln -s /dev/stdin piped
exec 3< in 4< .
for input in in ./in v1/../in "$PWD/in" /proc/self/cwd/in "/proc/self/root$PWD/in" /proc/$$/fd/3; do
  expect_same "$(cat "$(build-once e "$input" -- sh -c 'cat "$0" > "$BUILD_ONCE_OUT"' "$input")")" old
done
for input in /dev/stdin piped /dev/fd/0 /dev/fd/3 /dev/fd/4/in /proc/self/fd/3 /proc/thread-self/fd/3; do
  expect_exit 2 build-once e $input -- sh -c 'cat "$0" > "$BUILD_ONCE_OUT"' $input < in
  expect_text err "the input $input is one of this call's descriptors"
done
exec 3<&- 4<&-

# A pipe is refused, and not waited for.
mkfifo pipe
expect_exit 2 build-once b pipe -- true
