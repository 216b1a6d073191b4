#!/bin/sh
# The folder in $BUILD_ONCE_TMP.
set -eu
. "$(dirname "$0")/helpers.sh"

# Each command gets its own, which is empty, and is gone however the command ended.
new_case fresh
cat > use <<'END'
echo "$BUILD_ONCE_TMP" >> folders
(cd /; ls -A "$BUILD_ONCE_TMP"; touch "$BUILD_ONCE_TMP/part") >> found 2>&1
"$@" && mv "$BUILD_ONCE_TMP/part" "$BUILD_ONCE_OUT"
END
expect_exit 0 build-once tmp -- sh use build-once inner -- sh use true
expect_exit 1 build-once tmp -- sh use false
expect_same "$(cat found; sort -u folders | wc -l)" 3
while read -r folder; do [ ! -e "$folder" ] || fail "$folder is left"; done < folders

# After a kill, the next build of that name removes it before its own command runs.
new_case killed
build-once a -- sh -c "touch \$BUILD_ONCE_TMP/part; echo \$BUILD_ONCE_TMP > folder; $gate" &
wait_for test -s folder
kill -KILL $!
expect_exit 0 build-once a -- sh -c '[ ! -e "$(cat folder)" ] && echo > "$BUILD_ONCE_OUT"'

# It goes even if it has read-only folders, and what it links to is left alone.
new_case read_only
unprivileged='setpriv --bounding-set -dac_override,-dac_read_search'
$unprivileged true 2> /dev/null || unprivileged=
mkdir kept
touch kept/file
chmod 555 kept
expect_exit 0 $unprivileged build-once a -- sh -c 'kept=$PWD/kept; cd "$BUILD_ONCE_TMP"
  mkdir -p a/b; ln -s "$kept" a/b/link; chmod 0 a/b; chmod 555 a .; echo > "$BUILD_ONCE_OUT"'
expect_same "$(echo $(cat err; ls .build-once/work; ls kept; stat -c %a kept))" 'file 555'
chmod 755 kept
