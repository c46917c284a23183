#!/bin/sh
# Runs the timed checks as Wasm, which is the build that README.md tells an editor to choose.
set -eu

for script in large many_edits large_states; do
  stet run "test/$script.stet" --wasm
done
