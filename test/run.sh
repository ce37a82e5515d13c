#!/bin/sh
# Tests that the built program, $PROGRAM, starts.
set -e

"$PROGRAM" --help | grep -q -- --from
