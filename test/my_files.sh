#!/bin/sh
# A store in a folder that has my own files in it.
set -eu
. "$(dirname "$0")/helpers.sh"

export BUILD_ONCE_DIR=.
write='echo r > "$BUILD_ONCE_OUT"'

# My folder has the name that a build's drafts go under.
new_case folder
mkdir -p work/report/old
echo notes > work/report/notes.txt
echo plan > work/report/old/plan.txt
expect_exit 1 build-once report -- false
expect_exit 0 build-once report -- sh -c "$write"
expect_same "$(words_in "$(cat out)" work/report/notes.txt work/report/old/plan.txt)" 'r notes plan'

new_case file
mkdir work
echo mine > work/report
expect_exit 2 build-once report -- sh -c "$write"
expect_same "$(cat out work/report)" mine
expect_text err "$(pwd -P)/work/report"

# describe PATH: all that a build could change about it, or about what's in it.
describe() {
  find "$1" -printf '%p %y %m %i %l\n' -type f -printf '%s %T@\n' | LC_ALL=C sort
}

# is_in_the_way KIND PLACE
is_in_the_way() {
  case $1:$2 in
    folder:work/report | empty_folder:work/report | file:lock | file:names/report) false ;;
    *:work/report/builder | *:work/report/workshop | *:work/report/keep-folder) true ;;
    *:work/report/*) false ;;
    *) true ;;
  esac
}

# try KIND PLACE: a thing of mine stays as it is through a build that fails, one that's killed and one
# that succeeds. If it's in the way, each of them says so. It never stops a build of another name.
try() {
  new_case "$1-$(echo "$2" | tr / -)"
  echo mine > held
  mkdir -p "$(dirname "$2")" mine
  case $1 in
    folder) mkdir "$2"; cp held "$2" ;;
    empty_folder) mkdir "$2" ;;
    link_to_folder) ln -sr mine "$2" ;;
    *) plant "$1" "$2" ;;
  esac
  before=$(describe "$2"; describe mine)

  if is_in_the_way "$1" "$2"; then
    expect_exit 2 timeout 60 build-once report -- sh -c "$write"
    expect_text err "/$2\""
  else
    expect_exit 1 timeout 60 build-once report -- false
    build-once report -- sh -c "echo \$BUILD_ONCE_TMP > scratch; $gate" &
    wait_for test -s scratch
    kill -KILL $!
    expect_exit 0 timeout 60 build-once report -- sh -c "$write"
    expect_same "$(cat "$(cat out)" err)" r
    [ ! -e "$(cat scratch)" ] || fail "$1 at $2: the killed build's scratch folder is left"
  fi

  case $2 in work/*) expect_exit 0 timeout 60 build-once other -- sh -c "$write" ;; esac
  expect_same "$1: $(describe "$2"; describe mine)" "$1: $before"
}

id=$(printf %032d 0)
for kind in $kinds empty_folder link_to_folder; do
  for place in '' /notes.txt /report /tmp /builder /workshop /keep-folder /$id~ /old/$id; do
    try $kind work/report$place
  done
done

# These names are only the tool's if they're the kind of thing that it makes.
for kind in file pipe link_to_folder link_to_nothing; do try $kind work/report/$id; done
for place in done work rounds names waits; do try file $place; done
try link_to_folder work
for kind in file folder pipe; do
  for place in lock names/report; do try $kind $place; done
done
