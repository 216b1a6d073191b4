#!/bin/sh
# A large followed input, many of them, and one that's followed from far above.
set -eu
. "$(dirname "$0")/helpers.sh"

# Each level asks twice for the next, which mustn't double what's followed.
cat > chain <<'END'
depth=$1; shift
if [ $depth = 0 ]; then set -- leaf $1 -- sh -c 'tail -qc 1 $0 > "$BUILD_ONCE_OUT"' "$1"
else set -- chain$depth -- sh chain $((depth - 1)) "$1"; fi
build-once "$@" > /dev/null && cp "$(build-once "$@")" "$BUILD_ONCE_OUT"
END

# expect_followed DEPTH PATTERN EDITED COUNT
expect_followed() {
  for byte in a b; do
    printf $byte >> "$3"
    path=$(build-once top -- sh chain "$1" "$2")
    expect_same "$(cat "$path")" $byte
  done
  fresh=$(build-once --fresh top -- sh chain "$1" "$2")
  [ "$fresh" != "$path" ] || fail "--fresh gave the earlier file"
  for file in "$path" "$fresh"; do
    expect_same "$(build-once --inputs "$file" | grep -c '^same ')" "$4"
  done
}

truncate -s 100M big
expect_followed 0 big big 1

mkdir many
(cd many; touch $(seq 10000))
expect_followed 1 'many/*' many/9999 10000

expect_followed 100 small small 1
