#!/bin/sh
# Runs large_states.stet.in. An argument, such as --js, chooses the build.
#
# That program isn't a .stet file, because `stet prove` would then try relex's claims on its states.
# As README.md says, those don't cover an `==` that leaves something out. In a user's project, only
# `stet prove deps` tries them, and not on the user's types.
set -eu

mkdir -p tmp
folder=$(mktemp -d tmp/large_states_XXXXXX)
trap 'rm -rf "$folder"' EXIT

cp test/large_states.stet.in "$folder/main.stet"
stet run "$folder/main.stet" "$@"
