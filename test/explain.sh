#!/bin/sh
# build-once --inputs
set -eu
. "$(dirname "$0")/helpers.sh"

write='echo made > "$BUILD_ONCE_OUT"'

# Each real path comes once, in the order of its bytes, and a link to it no longer counts.
new_case own
stray=$(printf '\200')
touch b B é "$stray" gone piped
ln -s b link
printf '#!/bin/sh\n%s\n' "$write" > gen
chmod +x gen
path=$(build-once o é "$stray" link piped gone b B -- ./gen)
ln -sf B link
echo edit > B
rm gone piped
mkfifo piped
expect_inputs "$path" "changed B same b same gen changed gone changed piped same $stray same é"
expect_inputs "$(build-once o -- sh -c "$write")" ''

new_project followed
echo v > version
path=$(build-once bundle version bundle.sh -- sh bundle.sh)
echo 2 > schema
expect_inputs "$path" 'same bundle.sh changed schema same version'

# One way to a file that's no longer the same is enough.
ln -s schema link
path=$(build-once o schema -- sh -c 'sh site.sh; build-once client link -- sh client.sh > /dev/null')
expect_inputs "$path" 'same schema'
ln -sf version link
expect_inputs "$path" 'changed schema'

# It works for any store and any spelling, makes nothing, and takes no lock.
new_case anywhere
touch in
path=$(BUILD_ONCE_DIR=other build-once o in -- sh -c "$write")
ln -s "$path" link
listing=$(ls -lR --full-time other)
exec 8< other/lock 9< other/names/o
flock 8
flock 9
for spelling in "$path" "other/${path#*/other/}" link; do expect_inputs "$spelling" 'same in'; done
exec 8<&- 9<&-
expect_same "$(ls -lR --full-time other)" "$listing"
[ ! -e .build-once ] || fail 'a store was made'

# Anything else is refused, including an older version's file.
folder=${path%/*}
for copy in copy "$folder/beside" "$folder/../o"; do ln "$path" "$copy"; done
mkfifo pipe
for other in '' missing in pipe copy other "$folder" "$folder.inputs" "$folder/beside" "$folder/../o"; do
  expect_exit 2 build-once --inputs "$other"
  expect_same "$(cat out; wc -l < err)" 1
done
expect_exit 2 build-once --inputs
expect_exit 2 build-once --inputs "$path" "$path"
expect_exit 1 build-once a -- sh -c "$write"'; build-once --inputs "$BUILD_ONCE_OUT"'
expect_text err 'the command exited with 2'
