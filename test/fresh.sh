#!/bin/sh
# Asking for a fresh build.
set -eu
. "$(dirname "$0")/helpers.sh"

# write_bundle [--fresh]: writes bundle.sh, which asks for client with that option.
write_bundle() {
  cat > bundle.sh <<END
echo bundle >> runs; c=\$(build-once $* client schema -- sh client.sh) && cp "\$c" "\$BUILD_ONCE_OUT"
END
}

# new_flavored NAME: a new project, whose client also depends on the file flavor, which no call lists.
new_flavored() {
  new_project "$1"
  echo s > schema
  echo 1 > flavor
  echo 'echo client >> runs; [ ! -e broken ] || exit 7; echo $(cat schema)$(cat flavor) > "$BUILD_ONCE_OUT"' > client.sh
  write_bundle
}

# client [--fresh], bundle [--fresh]: the contents of that output.
client() { cat "$(build-once "$@" client schema -- sh client.sh)"; }
bundle() { cat "$(build-once "$@" bundle -- sh bundle.sh)"; }

expect_runs() { expect_same "$(words_in runs)" "$1"; }

# Later calls get the new file, and the earlier one stays as it was.
new_flavored again
earlier=$(build-once client schema -- sh client.sh)
echo 2 > flavor
expect_same "$(client)" s1
fresh=$(build-once --fresh client schema -- sh client.sh)
expect_same "$(build-once client schema -- sh client.sh)" "$fresh"
expect_same "$(cat "$earlier") $(cat "$fresh")" 's1 s2'
expect_runs 'client client'
for path in "$earlier" "$fresh"; do expect_inputs "$path" 'same schema'; done

new_flavored first
expect_same "$(client --fresh)" s1
echo 2 > flavor
expect_same "$(client --fresh)" s2
echo 3 > flavor
expect_same "$(client)" s2
expect_runs 'client client'

new_flavored failing
expect_same "$(client)" s1
echo 2 > flavor
touch broken
expect_exit 1 build-once --fresh client schema -- sh client.sh
expect_same "$(cat out err)" 'build-once: client failed: the command exited with 7'
expect_same "$(client)" s1
expect_runs 'client client'

new_flavored spoiled
echo junk >> "$(build-once client schema -- sh client.sh)"
expect_same "$(client --fresh) $(client)" 's1 s1'

# If the fresh file is moved out of the store, the earlier one comes back.
new_flavored moved
expect_same "$(client)" s1
echo 2 > flavor
fresh=$(build-once --fresh client schema -- sh client.sh)
expect_same "$(client)" s2
mv "$fresh" mine
expect_same "$(client)" s1
expect_exit 2 build-once --inputs mine
expect_runs 'client client'

# The calls in its command reuse files, and the new file follows their inputs.
new_flavored outer
expect_same "$(bundle)" s1
echo 2 > flavor
expect_same "$(bundle --fresh)" s1
echo t > schema
expect_same "$(bundle)" t2
expect_runs 'bundle client bundle bundle client'

# An output that was made from the earlier file isn't built again.
new_flavored inner
expect_same "$(bundle)" s1
echo 2 > flavor
expect_same "$(client --fresh) $(bundle) $(bundle --fresh)" 's2 s1 s2'
expect_runs 'bundle client client bundle'

# The earlier file doesn't come back when the new one, which follows more, goes out of date.
new_flavored replaced
echo 'echo old > "$BUILD_ONCE_OUT"' > gen.sh
expect_same "$(made gen)" old
cp bundle.sh gen.sh
for _ in 1 2; do expect_same "$(cat "$(build-once --fresh gen -- sh gen.sh)")" s1; done
echo t > schema
expect_same "$(made gen)" t1

# Nor does an older one that fitted too, as after a build was repeated.
new_case repeated
echo s > schema
echo 1 > conf
echo 'cp "$1" "$BUILD_ONCE_OUT"' > copy.sh

# write_gen WORD INPUTS: writes gen.sh, whose output is the word, and whose inner call lists the inputs.
write_gen() {
  echo "echo ran >> runs; cp schema pp
    build-once c $2 -- sh copy.sh pp > /dev/null && echo $1 > \$BUILD_ONCE_OUT" > gen.sh
}

write_gen old pp
a() { cat "$(build-once "$@" a schema -- sh gen.sh)"; }
expect_same "$(a; rm pp; a)" "$(printf 'old\nold')"
write_gen new 'pp conf'
expect_same "$(a --fresh)" new
echo 2 > conf
expect_same "$(a)" new
expect_runs 'ran ran ran ran'

# Nor one for another version of a followed input, even if none fitted. One for another version of a
# listed input does.
new_case versions
echo 'cp "$1" "$BUILD_ONCE_OUT"' > copy.sh
echo 'echo ran >> runs; c=$(build-once c schema -- sh copy.sh schema) || exit 1
  cat flavor listed "$c" | tr -d "\n" > "$BUILD_ONCE_OUT"' > gen.sh

# path_with FLAVOR LISTED SCHEMA [--fresh]: writes those three files, and prints the path of a.
path_with() {
  echo $1 > flavor; echo $2 > listed; echo $3 > schema
  shift 3
  build-once "$@" a listed -- sh gen.sh
}

paths=$(path_with old x 1; path_with old y 1; path_with new x 2 --fresh
  path_with new x 1; path_with new x 2; path_with new y 1)
expect_same "$(echo $(for path in $paths; do cat "$path"; echo; done))" 'oldx1 oldy1 newx2 newx1 newx2 oldy1'
expect_runs 'ran ran ran ran'
expect_inputs "$(echo "$paths" | head -n 1)" 'changed listed same schema'

# A fresh call from a build is followed like any other, and can't close a circle.
new_flavored nested
expect_same "$(client)" s1
write_bundle --fresh
echo 2 > flavor
expect_same "$(bundle) $(bundle)" 's2 s2'
echo t > schema
expect_same "$(bundle)" t2
expect_runs 'client bundle client bundle client'
echo 'build-once --fresh bundle -- sh bundle.sh' > bundle.sh
expect_exit 1 sh bundle.sh
expect_text err 'circular wait: bundle -> bundle'

# One waiter replaces a killed fresh builder. Until it has finished, plain calls get the earlier file.
new_case killed
set -- a -- sh -c "echo ran >> runs; wc -l < runs > \$BUILD_ONCE_OUT; $gate"
touch go
earlier=$(build-once "$@")
rm go
build-once --fresh "$@" &
builder=$!
wait_for_runs 2
for i in $(seq 10); do start $i --fresh "$@"; done
wait_for callers_in_rounds 11
kill -KILL $builder
wait_for_runs 3
expect_same "$(build-once "$@") $(cat "$earlier")" "$earlier 1"
touch go
wait
expect_same "$(sort -u ./*.code) $(sort -u ./*.out)" "0 $(build-once "$@")"
expect_same "$(cat "$(cat 1.out)") $(wc -l < runs)" '3 3'

# It's only an option as the first word, before an ordinary call.
new_case words
expect_exit 1 build-once --fresh a -- sh -c 'echo "got-$0-$1"; exit 5' x --fresh
expect_text err got-x---fresh
expect_exit 2 build-once --fresh -- true
expect_text err "the output's name has to be a file name"
