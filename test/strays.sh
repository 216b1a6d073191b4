#!/bin/sh
# Files in the store that the tool didn't make.
set -eu
. "$(dirname "$0")/helpers.sh"

new_case finder
mkdir -p .build-once/work
echo x > .build-once/work/.DS_Store
expect_exit 1 build-once a -- sh -c 'echo it-ran; exit 5'
expect_text err it-ran

write='echo ran >&2; echo whole > "$BUILD_ONCE_OUT"'

# print_outcome ARGUMENT...: all that a call prints, and its exit code if that isn't 0.
print_outcome() { timeout 10 build-once "$@" 2>&1 || echo "exit $?"; }

# Prints all that comes of a finished file, a new build, a failure, a nested build, and a circle that
# only the ancestors show.
answers() {
  print_outcome finished -- sh -c "$write"
  print_outcome new -- sh -c "$write"
  print_outcome broken -- sh -c 'echo oops; exit 5'
  print_outcome outer -- sh -c 'build-once inner -- sh -c "$0" > "$BUILD_ONCE_OUT"' "$write"
  print_outcome a -- build-once b -- bash -c 'exec env -i "$PROGRAM" a -- true 100>&-'
}

# Leaves a store with just one finished file.
reset_store() { rm -rf .build-once; build-once finished -- sh -c "$write" > /dev/null 2>&1; }

new_case kinds
exec 9> held
flock 9
reset_store
answers > expected
expect_text expected 'circular wait: b -> a -> b'

# Some names are close to the tool's own, as a backup's or a file manager's are.
key=$(echo .build-once/done/*/*/inner | cut -d / -f 3)
id=$(printf %032d 0)
for kind in $kinds; do
  for folders in . done work rounds names waits 'work names'; do
    reset_store
    for folder in $folders; do
      for name in .DS_Store -x "$(printf 'caf\351')" $key.tmp $key.$id~ ._$key.$id ab.$id; do
        plant $kind ".build-once/$folder/$name"
        echo ".build-once/$folder/$name"
      done
    done > planted

    answers > got
    expect_same "$kind in $folders: $(cat got)" "$kind in $folders: $(cat expected)"
    while read -r path; do
      [ -e "$path" ] || [ -L "$path" ] || fail "$path, a $kind, was removed"
    done < planted
  done
done
