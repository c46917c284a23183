#!/bin/sh
# JavaScript has a small stack, so a deep state can stop the program in that build alone.
exec stet run test/large_states.stet --js
