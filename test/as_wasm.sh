#!/bin/sh
# Runs the timed checks as Wasm, which is the build that README.md tells an editor to choose.
set -eu

stet run test/large.stet --wasm
stet run test/many_edits.stet --wasm
test/large_states.sh --wasm
