#!/bin/sh
# Real builds that call the tool again.
set -eu
. "$(dirname "$0")/helpers.sh"

# Twenty builds each ask for the next at the same moment. The one that's refused carries on without,
# so all the others get what they asked for.
new_case ring
cat > link <<END
touch started.\$1; $gate
next=\$(((\$1 + 1) % 20))
build-once \$next -- sh link \$next > /dev/null
echo \$? > "\$BUILD_ONCE_OUT"
END
for i in $(seq 0 19); do start $i $i -- sh link $i; done
for i in $(seq 0 19); do wait_for test -e started.$i; done
touch go
wait
expect_same "$(sort -u ./*.code)" 0
expect_same "$(cat $(cat ./*.out) | sort | tr -d '\n')" 00000000000000000003
expect_same "$(cat ./*.err | grep -o -- ' -> ' | wc -l)" 20
expect_same "$(ls .build-once/waits)$(ls .build-once/rounds)" ''

# An inner call finds its circle from another folder, and with another BUILD_ONCE_DIR.
new_case elsewhere
expect_exit 1 build-once a -- sh -c 'mkdir sub; cd sub; BUILD_ONCE_DIR=other build-once a -- true'
expect_text err 'circular wait: a -> a'

# It also finds it after its variables have been cleared.
new_case cleared
expect_exit 1 build-once a -- env -i "$PROGRAM" b -- timeout 60 env -i "$PROGRAM" a -- true
expect_text err 'circular wait: b -> a -> b'

# Or after they've been emptied.
new_case emptied
expect_exit 1 build-once a -- timeout 60 env BUILD_ONCE_PARENT= BUILD_ONCE_PARENT_DIR= build-once a -- true
expect_text err 'circular wait: a -> a'

# Whatever a call inherits, it's part of the build that started it. Here that's b, inside a, and
# `other` is a build that has nothing to do with them.
new_case inherited
start other other -- sh -c "touch started; $gate"
wait_for test -e started
for variables in '' -i BUILD_ONCE_PARENT= BUILD_ONCE_PARENT=a BUILD_ONCE_PARENT=other \
  BUILD_ONCE_PARENT=unknown BUILD_ONCE_PARENT=../lock; do
  for descriptor in '' '100>&-'; do
    for circle in b 'a -> b'; do
      expect_exit 1 build-once a -- build-once b -- bash -c "exec \"\$@\" $descriptor" - \
        timeout 10 env $variables "$PROGRAM" "${circle%% *}" -- true
      expect_same "$variables $descriptor $(head -n 1 err)" \
        "$variables $descriptor build-once: circular wait: b -> $circle"
    done
  done
done
touch go
wait

# Variables that were saved from a build that's over don't make a circle.
new_case saved
settings=$(build-once settings -- sh -c 'export -p > "$BUILD_ONCE_OUT"')
(. "$settings"; expect_exit 0 build-once settings -- sh -c 'echo new > "$BUILD_ONCE_OUT"')

# They do count while it's going on, as for a call that a server makes on its behalf.
new_case from_a_server
start a a -- sh -c "touch started; $gate"
wait_for test -e started
expect_exit 3 timeout 10 env BUILD_ONCE_PARENT=a build-once a -- true
touch go
wait

# A process that outlives its build's tracker still has the name locked, so it can't wait for it.
new_case orphan
orphan='until [ -e go ]; do sleep 0.05; done; timeout 10 env -i "$PROGRAM" b -- true; touch ended'
inner='timeout 60 sh -c "$0" > /dev/null 2> orphan.err & kill -KILL $PPID'
expect_exit 1 build-once b -- sh -c "$inner" "$orphan"
touch go
wait_for test -e ended
expect_text orphan.err 'circular wait: b -> b'

# The build of a gives up on b, so b may then wait for a.
new_case gave_up
b="touch started; $gate; build-once a -- sh -c 'echo a > \$BUILD_ONCE_OUT' > \$BUILD_ONCE_OUT"
start b b -- sh -c "$b"
wait_for test -e started
start a a -- sh -c 'build-once b -- sh -c "$0" & echo $! > pid; wait; touch go; sleep 1; exit 1' "$b"
wait_for callers_in_rounds 3
wait_for test -s pid
kill -KILL "$(cat pid)"
wait
expect_same "$(cat b.code b.err) $(cat "$(cat "$(cat b.out)")")" '0 a'

# Killing a builder kills the inner builder that its command started. That one is replaced too, and
# doesn't live long enough to report its own command's death as a failure.
for round in $(seq 10); do
  new_case killed_$round
  inner="echo ran >> runs; $gate; echo whole > \$BUILD_ONCE_OUT"
  build-once outer -- sh -c 'setsid build-once inner -- sh -c "$0"' "$inner" &
  builder=$!
  wait_for_runs 1
  for i in 1 2 3; do start $i inner -- sh -c "$inner"; done
  wait_for callers_in_rounds 5
  kill -KILL $builder
  wait_for_runs 2
  touch go
  wait
  expect_same "$(sort -u ./*.code) $(wc -l < runs) $(shared_output)" '0 2 whole'
done
