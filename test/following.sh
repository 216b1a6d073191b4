#!/bin/sh
# Outputs that follow the inputs of the calls in their builds.
set -eu
. "$(dirname "$0")/helpers.sh"

# To any depth, and back to the earlier path.
new_project deep
one=$(build-once site -- sh site.sh)
echo 2 > schema
expect_same "$(made site) $(cat "$one")" '2 1'
echo 1 > schema
expect_same "$(build-once site -- sh site.sh) $(wc -l < runs)" "$one 2"

# The inner call only reuses a file, and its input is a link.
new_project linked
mv schema v1
echo 2 > v2
ln -s v1 schema
expect_exit 0 build-once client schema -- sh client.sh
expect_same "$(made bundle)" 1
ln -sf v2 schema
expect_same "$(made bundle)" 2

# A program's path counts, and each path is taken from the inner call's folder, wherever I ask from.
for spelling in ./gen ../sub/gen /proc/self/cwd/gen; do
  new_project "folder_${#spelling}"
  mkdir sub elsewhere
  for version in old new; do
    printf '#!/bin/sh\necho %s > "$BUILD_ONCE_OUT"\n' $version > sub/gen
    chmod +x sub/gen
    outer='cd "$0"; echo ran >> runs; cd sub; cp "$(build-once client -- $1)" "$BUILD_ONCE_OUT"'
    set -- outer -- sh -c "$outer" "$PWD" $spelling
    path=$(build-once "$@")
    expect_same "$(cat "$path") $(cd elsewhere; BUILD_ONCE_DIR=../.build-once build-once "$@")" "$version $path"
  done
  expect_same "$(wc -l < runs)" 2
done

# An input that's gone, or can't be read, is no reason to refuse the call.
for replace in true mkdir mkfifo 'ln -s schema'; do
  new_project "gone_${replace%% *}"
  echo 'if [ -f schema ]; then sh bundle.sh; else echo plain > "$BUILD_ONCE_OUT"; fi' > either.sh
  expect_same "$(made either)" 1
  rm schema
  $replace schema
  expect_same "$(made either)" plain
done

# A call counts however its build is found.
new_project found
for launch in 'env -i "$@"' 'env -i "$@" 100>&-'; do
  for version in 1 2; do
    echo $version > schema
    path=$(build-once outer -- bash -c "cp \"\$($launch)\" \"\$BUILD_ONCE_OUT\"" - \
      "$PROGRAM" client schema -- /bin/sh client.sh)
    expect_same "$(cat "$path")" $version
  done
done

# Each of these comes after a call that saw the schema.
new_project meddled
for change in 'echo 2 > schema' 'rm schema' 'mv schema other; ln -s other schema' \
  'echo 2 > schema; sh site.sh; echo 1 > schema'; do
  expect_exit 1 build-once site -- sh -c "sh site.sh; $change"
  expect_same "$(cat out err)" 'build-once: site failed: the input schema changed during the build'
  rm -f schema
  echo 1 > schema
done
for change in 'touch schema' 'echo 2 > schema; echo 1 > schema' 'cp schema new; mv new schema'; do
  expect_exit 0 build-once site -- sh -c "sh site.sh; $change"
  expect_exit 1 build-once site schema -- sh -c "sh site.sh; $change"
done

new_project crowd
one=$(build-once bundle -- sh -c "sh bundle.sh; [ ! -e slow ] || $gate")
echo 2 > schema
touch slow
for i in $(seq 20); do start $i bundle -- sh -c "sh bundle.sh; [ ! -e slow ] || $gate"; done
wait_for callers_in_rounds 20
touch go
wait
expect_same "$(cat "$one") $(shared_output) $(sort -u ./*.code) $(wc -l < runs)" '1 2 0 2'

# A build that carries on after a failure follows its inputs, even from below the build that failed.
for inner in 'client schema -- sh client.sh' 'site -- sh site.sh'; do
  new_project "stub_${inner%% *}"
  echo 'grep good schema > "$BUILD_ONCE_OUT"' > client.sh
  echo "if c=\$(build-once $inner); then cat \$c; else echo stub; fi > \$BUILD_ONCE_OUT" > lenient.sh
  expect_same "$(made lenient)" stub
  echo good > schema
  expect_same "$(made lenient)" good

  # An edit that a call failed for isn't forgotten when it's undone.
  echo 'echo 2 | tee schema > "$BUILD_ONCE_OUT"' > client.sh
  echo 3 > schema
  expect_exit 1 build-once lenient -- sh -c 'sh lenient.sh; echo 3 > schema'
  expect_text err 'lenient failed: the input schema changed during the build'
done

# If the reports are lost, no build that needed them is finished.
new_project lost
for damage in 'rm -r "$0"' 'truncate -s 9 "$0"/*'; do
  echo "sh bundle.sh; sh -c '$damage' \$BUILD_ONCE_TMP/../reports" > careless.sh
  expect_exit 1 build-once outer -- sh -c 'build-once inner -- sh careless.sh; echo > "$BUILD_ONCE_OUT"'
  for name in inner outer; do expect_text err "$name failed: can't read which inputs its calls had"; done
done

# A call that can't report its inputs still says why the build failed, whether it ran that or waited.
new_project unreported
echo "sh bundle.sh; touch asked; echo oops; $gate; exit 9" > failing.sh
for i in 1 2; do
  start $i outer$i -- sh -c 'echo $BUILD_ONCE_TMP/../reports >> folders; build-once inner -- sh failing.sh'
done
wait_for test -e asked
wait_for callers_in_rounds 4
while read -r folder; do rmdir "$folder"; touch "$folder"; done < folders
touch go
wait
for i in 1 2; do
  expect_same "$(sed 's|".*/reports/.*": .*|REPORT|' $i.out $i.err)" "oops
build-once: inner failed: the command exited with 9
build-once: REPORT
build-once: outer$i failed: the command exited with 2"
done

# Waiters share a build even if it's out of date as soon as it ends, as its draft's folder goes.
new_project fleeting
echo "cd \${BUILD_ONCE_OUT%/*}; cp $PWD/schema $PWD/*.sh .; sh bundle.sh; cd $PWD; echo ran >> runs; $gate" > outer.sh
for i in 1 2 3; do start $i outer -- sh outer.sh; done
wait_for_runs 1
wait_for callers_in_rounds 3
touch go
wait
expect_same "$(shared_output) $(sort -u ./*.code) $(cat runs)" '1 0 ran'
