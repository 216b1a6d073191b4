#!/bin/sh
# The inputs that a call lists: which changes fail its build, and which paths it may give.
set -eu
. "$(dirname "$0")/helpers.sh"

# new_inputs NAME: a new case, with the files in and other, and the link far, which leads through the
# links v2/near and current to v1/f.
new_inputs() {
  new_case "$1"
  echo old > in
  echo other > other
  mkdir v1 v2
  echo 1 > v1/f
  echo 2 > v2/f
  ln -s v1 current
  ln -s ../current/f v2/near
  ln -s "$PWD/v2/near" far
}

# An edit is noticed even if the contents and the modification time are put back.
new_inputs undone_edit
expect_exit 1 build-once a in -- sh -c 'cp -p in kept; echo new > in; cp in "$BUILD_ONCE_OUT"; cp -p kept in'
expect_text err 'the input in changed during the build'

# So is a link that led elsewhere for a while.
new_inputs swapped_link
ln -s in link
expect_exit 1 build-once a link -- sh -c 'ln -sf other link; cp link "$BUILD_ONCE_OUT"; ln -sf in link'
expect_text err 'the input link changed during the build'
expect_same "$(cat "$(build-once a link -- sh -c 'cp link "$BUILD_ONCE_OUT"')")" old

# That goes for a link that's reached through another, and for one that stands for a folder. Each swap is
# the link, where it leads meanwhile, and where it leads before and after.
new_inputs swapped_inner_link
for swap in 'current v2 v1' 'v2/near f ../current/f'; do
  expect_exit 1 build-once a far -- sh -c 'ln -sfn $2 $1; cp far "$BUILD_ONCE_OUT"; ln -sfn $3 $1' - $swap
  expect_text err 'the input far changed during the build'
done

# So is a real folder that was swapped for another, and swapped back.
new_inputs swapped_folder
swap='mv v1 away; mv v2 v1; cp v1/f "$BUILD_ONCE_OUT"; mv v1 v2; mv away v1'
expect_exit 1 build-once a v1/f -- sh -c "$swap"
expect_text err 'the input v1/f changed during the build'

# Other changes in those folders don't count.
new_inputs other_changes
copy='touch v1/new v2/new; touch -m v1; chmod 700 v1; ln -s v2 unrelated; cp far "$BUILD_ONCE_OUT"'
expect_same "$(cat "$(build-once a far current/../in -- sh -c "$copy")")" 1

# The system's own links work too.
new_inputs system_link
expect_exit 0 build-once a /proc/self/cwd/far -- sh -c 'echo hello > "$BUILD_ONCE_OUT"'
expect_same "$(cat err)" ''

new_case link_loop
ln -s loop loop
expect_exit 2 build-once a loop -- true

# However an input is spelled, the command reads the file that the caller meant, or the call is
# refused. It doesn't get the caller's descriptors.
new_inputs spellings
ln -s /dev/stdin piped
exec 3< in 4< .
for input in in ./in v1/../in "$PWD/in" /proc/self/cwd/in "/proc/self/root$PWD/in" /proc/$$/fd/3; do
  expect_same "$(cat "$(build-once a "$input" -- sh -c 'cat "$0" > "$BUILD_ONCE_OUT"' "$input")")" old
done
for input in /dev/stdin piped /dev/fd/0 /dev/fd/3 /dev/fd/4/in /proc/self/fd/3 /proc/thread-self/fd/3; do
  expect_exit 2 build-once a $input -- sh -c 'cat "$0" > "$BUILD_ONCE_OUT"' $input < in
  expect_text err "the input $input is one of this call's descriptors"
done
exec 3<&- 4<&-

# A pipe is refused, and not waited for.
new_case pipe
mkfifo pipe
expect_exit 2 build-once a pipe -- true
