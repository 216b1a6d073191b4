#!/bin/sh
# A store in a folder that has my own files in it.
set -eu
. "$(dirname "$0")/helpers.sh"

export BUILD_ONCE_DIR=.
write='echo r > "$BUILD_ONCE_OUT"'

# My folder has the name that a build's drafts go under.
new_case folder
mkdir -p work/report/old
echo notes > work/report/notes.txt
echo plan > work/report/old/plan.txt
expect_exit 1 build-once report -- false
expect_exit 0 build-once report -- sh -c "$write"
expect_same "$(echo $(cat "$(cat out)" work/report/notes.txt work/report/old/plan.txt))" 'r notes plan'

new_case file
mkdir work
echo mine > work/report
expect_exit 2 build-once report -- sh -c "$write"
expect_same "$(cat out work/report)" mine
expect_text err "$(pwd -P)/work/report"
