#!/bin/sh
# A hundred edits to the last of 5,001 followed inputs. Run it in an empty folder on a quiet machine,
# with the built program in $PROGRAM.
set -eu
. "$(dirname "$0")/../test/helpers.sh"

for folder in $(seq 50); do
  mkdir -p src/m$folder
  for file in $(seq 100); do echo "int f$file;" > src/m$folder/f$file.c; done
done
echo 'cat src/version.h > "$BUILD_ONCE_OUT"' > lib.sh
echo 'l=$(build-once lib src/*/*.c src/version.h -- sh lib.sh) && cp "$l" "$BUILD_ONCE_OUT"' > app.sh

# quickest VERSION...: asks for app at each, and prints the shortest time in microseconds.
quickest() {
  for version in "$@"; do
    echo $version > src/version.h
    started=$(date +%s%N)
    [ "$(made app)" = $version ] || touch wrong
    echo $((($(date +%s%N) - started) / 1000))
  done | sort -n | head -n 1
}

first=$(quickest 1 2 3 4 5)
quickest $(seq 6 95) > /dev/null
last=$(quickest 96 97 98 99 100)
newest=$(quickest 100 100 100 100 100)
oldest=$(quickest 1 1 1 1 1)
[ ! -e wrong ] || fail 'a call got another version'
expect_same "$(ls .build-once/done/*/*/app | wc -l)" 100

# Reusing the newest file is the yardstick, since it checks each input once. To look at each input again
# for an earlier file would take about a third of that, and a build looks twice.
for_a_build=$(((last - first) / 95))
for_a_reuse=$(((oldest - newest) / 99))
echo "a reuse takes $newest us, and an earlier file adds $for_a_reuse us to it, or $for_a_build us to a build"
[ $((for_a_reuse * 30)) -le $newest ] && [ $((for_a_build * 15)) -le $newest ] || fail 'that is too much'
