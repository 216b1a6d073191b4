#!/bin/sh
# Commands whose program is named by a path.
set -eu
. "$(dirname "$0")/helpers.sh"

# write_program FILE WORD [LINE]: its output is WORD, and then it runs LINE.
write_program() {
  printf '#!/bin/sh\necho ran >> runs\necho %s > "$BUILD_ONCE_OUT"\n%s\n' "$2" "${3-}" > "$1"
  chmod +x "$1"
}

# Two folders share a store, and each has its own gen.
new_case folders
mkdir x y
echo s > schema
for folder in x y; do
  write_program $folder/gen $folder
  path=$(cd $folder; BUILD_ONCE_DIR=../store build-once client ../schema -- ./gen)
  expect_same "$(cat "$path")" $folder
done

new_case edited
for version in old new; do
  write_program gen $version
  expect_same "$(cat "$(build-once o -- ./gen)")" $version
done

write_program gen g 'echo "# edited" >> "$0"'
expect_exit 1 build-once o -- ./gen
expect_same "$(cat out err)" 'build-once: o failed: the input ./gen changed during the build'

# It's as if the program were listed last.
new_case listed
echo s > schema
write_program gen g
expect_same "$(build-once o schema gen -- ./gen)" "$(build-once o schema -- ./gen)"
expect_same "$(cat runs)" ran

new_case unusable
mkdir folder
mkfifo pipe
write_program gen g
for program in ./missing folder/ ./pipe /dev/stdin; do
  expect_exit 2 build-once a gen -- $program < gen
  expect_text err $program
done

# No other word is an input.
expect_exit 1 build-once a -- no-such-program
expect_text err no-such-program
first=$(PATH=.:$PATH build-once a -- gen)$(build-once a -- sh ./gen)
write_program gen changed
expect_same "$(PATH=.:$PATH build-once a -- gen)$(build-once a -- sh ./gen)" "$first"
