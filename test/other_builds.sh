#!/bin/sh
# Runs the timed checks as JavaScript and as Wasm. Those builds hold texts and stacks in their own
# ways, so what's cheap in a native build may not be cheap there.
set -eu

for build in --js --wasm; do
  stet run test/many_edits.stet "$build"
  stet run test/large_states.stet "$build"
done

# As JavaScript, a keystroke copies the whole text. So README.md tells editors to choose Wasm.
stet run test/large.stet --wasm
