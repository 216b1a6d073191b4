#!/bin/sh
# Files in the store that the tool didn't make.
set -eu
. "$(dirname "$0")/helpers.sh"

new_case finder
mkdir -p .build-once/work
echo x > .build-once/work/.DS_Store
expect_exit 1 build-once a -- sh -c 'echo it-ran; exit 5'
expect_text err it-ran
