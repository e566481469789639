#!/bin/sh
# Tests the built program, $PROGRAM, on a real file. It runs in an empty folder.
set -eu

printf 'pile cones 1\nstorm rain 2\nface gather cones\nface advance rain\n' > tiny
"$PROGRAM" tiny | grep -qF 'storm rain: 2 steps'
"$PROGRAM" --help | grep -qF usage
