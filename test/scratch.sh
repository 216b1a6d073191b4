#!/bin/sh
# The folder in $BUILD_ONCE_TMP.
set -eu
. "$(dirname "$0")/helpers.sh"

# Each command gets its own, which is empty, and is gone however the command ended.
new_case own_and_empty
cat > use <<'END'
echo "$BUILD_ONCE_TMP" >> folders
(cd /; ls -A "$BUILD_ONCE_TMP"; touch "$BUILD_ONCE_TMP/part") >> found 2>&1
"$@" && mv "$BUILD_ONCE_TMP/part" "$BUILD_ONCE_OUT"
END
expect_exit 0 build-once tmp -- sh use build-once inner -- sh use true
expect_exit 1 build-once tmp -- sh use false
expect_same "$(cat found; sort -u folders | wc -l)" 3
while read -r folder; do [ ! -e "$folder" ] || fail "$folder is left"; done < folders

# After a kill, the next build of that name removes it before its own command runs.
new_case killed
build-once a -- sh -c "touch \$BUILD_ONCE_TMP/part; echo \$BUILD_ONCE_TMP > folder; $gate" &
wait_for test -s folder
kill -KILL $!
expect_exit 0 build-once a -- sh -c '[ ! -e "$(cat folder)" ] && echo > "$BUILD_ONCE_OUT"'

# It goes even if it has read-only folders, and what it links to is left alone.
new_case read_only
# Root may remove anything, so the call gives up that right if it can.
unprivileged='setpriv --bounding-set -dac_override,-dac_read_search'
$unprivileged true 2> /dev/null || unprivileged=
mkdir kept
touch kept/file
chmod 555 kept
expect_exit 0 $unprivileged build-once a -- sh -c 'kept=$PWD/kept; cd "$BUILD_ONCE_TMP"
  mkdir -p a/b; ln -s "$kept" a/b/link; chmod 0 a/b; chmod 555 a .; echo > "$BUILD_ONCE_OUT"'
expect_same "$(echo $(cat err; ls .build-once/work; ls kept; stat -c %a kept))" 'file 555'
chmod 755 kept

# new_join NAME: a project with a script call_join.sh, which makes an inner call with its arguments as
# the inputs. Its output is those files, joined.
new_join() {
  new_project "$1"
  echo 'cat "$@" > "$BUILD_ONCE_OUT"' > join.sh
  echo "cp \"\$(build-once client \"\$@\" -- sh $PWD/join.sh \"\$@\")\" \"\$BUILD_ONCE_OUT\"" > call_join.sh
}

# A scratch file isn't followed by its build or the one around it, even through a link from outside.
new_join part
cat > bundle.sh <<'END'
echo ran >> runs
printf p > "$BUILD_ONCE_TMP/part"
ln -s "$BUILD_ONCE_TMP/part" link
sh call_join.sh "$BUILD_ONCE_TMP/part" link schema
rm "$BUILD_ONCE_TMP/part" link
END
expect_same "$(made site) $(made site) $(made bundle) $(cat runs)" 'pp1 pp1 pp1 ran'
echo 2 > schema
expect_same "$(made site)" pp2

# That holds even if a build around it names the file in a call of its own.
new_join borrowed
echo "echo p > \$BUILD_ONCE_TMP/part; ln -s \$BUILD_ONCE_TMP/part lent; $gate; echo > \$BUILD_ONCE_OUT" > bundle.sh
echo 'sh site.sh & until [ -e lent ]; do sleep 0.05; done; sh call_join.sh lent; touch go; wait' > outer.sh
expect_exit 0 timeout 60 build-once outer -- sh outer.sh
expect_inputs "$(cat out)" ''

# Nothing else is scratch.
for part in part '$BUILD_ONCE_OUT.part' '$BUILD_ONCE_TMP.part'; do
  expect_exit 1 build-once a -- sh -c "touch $part; sh call_join.sh $part; rm $part"
  expect_text err 'part changed during the build'
done

# A build inside does follow it.
new_join inside
echo 'sh call_join.sh "$PART"' > bundle.sh
cat > outer.sh <<'END'
export PART=$BUILD_ONCE_TMP/part
for version in a b; do printf $version > "$PART"; cat "$(build-once bundle -- sh bundle.sh)"; done > "$BUILD_ONCE_OUT"
END
expect_same "$(made outer)" ab
expect_inputs "$(build-once outer -- sh outer.sh)" ''

# A link there counts as the file elsewhere, and any link that it goes on through still counts.
number=0
for way in 'ln -s $top/current l; set l' 'ln -s ../../../../../current l; set l' \
  'ln -s $top d; set d/current' 'mkdir d; ln -s $top/current m; ln -s ../m d/l; set $PWD/d/l' \
  'set ../../../../../current' 'ln -s $top/sub d; set d/../current'; do
  new_join link_$((number += 1))
  mkdir sub
  ln -s schema current
  echo 'echo ran >> runs; top=$PWD; cd "$BUILD_ONCE_TMP";' "$way;" 'sh $top/call_join.sh "$1"; rm -rf ./*' > bundle.sh
  expect_same "$way: $(made site) $(made site) $(cat runs)" "$way: 1 1 ran"
  expect_inputs "$(build-once site -- sh site.sh)" 'same schema'
  echo 2 > schema
  expect_same "$way: $(made site)" "$way: 2"
  echo 3 > other
  ln -sf other current
  expect_same "$way: $(made site)" "$way: 3"
done
