#!/bin/sh
# In JavaScript every write to a text copies it, so many edits can be slow in that build alone.
# The longest jobs would take this over a minute.
exec stet run test/many_edits.stet --js -- --short
