#!/bin/sh
# JavaScript has a small stack, so a deep state can stop the program in that build alone.
exec test/large_states.sh --js
