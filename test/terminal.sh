#!/bin/sh
# A builder that's started from a terminal.
set -eu
. "$(dirname "$0")/helpers.sh"

if ! script -qec true /dev/null < /dev/null > /dev/null 2>&1; then
  echo "it needs util-linux's script, and a pseudo-terminal" > "$SKIP_FILE"
  exit 0
fi

# in_terminal LINE: runs it in the foreground of a new terminal. What's written to the pipe `keys` is
# typed there, and its exit code goes in the file `code`.
in_terminal() {
  [ -e keys ] || mkfifo keys
  code=0
  SHELL=/bin/sh timeout 60 script -qec "true < /dev/tty && $1" /dev/null 0<> keys > screen || code=$?
  echo $code > code
}

new_case asking
echo 'read -r who < /dev/tty || who=nobody; echo $who > "$BUILD_ONCE_OUT"' > g.sh
for command in 'sh g.sh' 'timeout 5 sh g.sh'; do
  in_terminal "build-once a -- $command > out 2> err"
  [ "$(cat code)" = 0 ] || fail "$command: $(cat err)"
  expect_same "$(cat "$(cat out)")" nobody
done

# Whatever the command does, all that comes of it is as it is with no terminal.
new_case alike
write='> "$BUILD_ONCE_OUT"'
printf 'no #! line' > unrunnable
chmod +x unrunnable
while read -r call; do
  echo "exec build-once a -- $call > out 2> err" > call
  for launch in setsid in_terminal; do
    rm -rf .build-once
    case $launch in
      setsid) code=0; setsid -w sh call < /dev/null || code=$?; echo $code > code ;;
      in_terminal) in_terminal 'sh call' ;;
    esac
    cat code out err $(cat out) | sed 's/process group ([-0-9]*)/process group/' > $launch.got
  done
  cmp -s setsid.got in_terminal.got || fail "$call: $(diff setsid.got in_terminal.got | head)"
done <<END
sh -c 'echo hello > /dev/tty; stty -echo < /dev/tty; echo \$? $write'
bash --norc -ic 'echo interactive $write'
sh -c 'build-once inner -- sh ../asking/g.sh $write'
sh -c 'cat; ls /proc/self/fd; readlink /proc/self/fd/100 /proc/\$PPID/exe; echo \$BUILD_ONCE_PARENT $write'
sh -c 'grep -E "^(Sig(Blk|Ign)|Umask|NoNewPrivs)" /proc/self/status; ulimit -n; ls "\$BUILD_ONCE_TMP" $write'
sh -c 'printf "%s\\n" "\$@" $write' - '' -- --help "\$(printf 'caf\\351')"
sh -c 'seq 500000; echo oops >&2; exit 7'
sh -c 'exit 1'
sh -c 'kill -SEGV \$\$'
sh -c '(sleep 0.1; echo late $write) &'
sh -c 'echo $write; setsid sleep 60 &'
build-once a -- true
env -i bash -c 'exec "\$0" a -- true 100>&-' "\$PROGRAM"
true
"\$(printf 'no-such-caf\\351')"
./unrunnable
END

# Ctrl-C or a kill ends all that the command started, and only then does a waiter take over. The script's
# flock fails if any of those processes is still there.
cat > "$top/lingering" <<END
exec 9> alone; flock -n 9 || exit 9
[ -e runs ] || { trap '' INT TERM HUP; setsid sleep 60 & }
echo ran >> runs; $gate; echo whole > "\$BUILD_ONCE_OUT"
END
for ending in Ctrl-C HUP TERM KILL; do
  new_case $ending
  (
    wait_for_runs 1
    start waiter a -- sh ../lingering
    wait_for callers_in_rounds 2
    if [ $ending = Ctrl-C ]; then printf '\003' > keys; else kill -$ending "$(cat pid)"; fi
    wait_for_runs 2
    touch go
    wait
  ) &
  in_terminal 'echo $$ > pid; exec build-once a -- sh ../lingering'
  wait
  expect_same "$ending: $(words_in waiter.code waiter.err runs "$(cat waiter.out)")" "$ending: 0 ran ran whole"
done
