#!/bin/sh
# Tests the built program, $PROGRAM.
set -eu

"$PROGRAM" | grep -q 'worst-case reset time: 11004ms'
