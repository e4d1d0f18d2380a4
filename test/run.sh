#!/bin/sh
# Tries the built program, $PROGRAM, on a real disk. It runs in an empty folder.
set -eu

"$PROGRAM" --help | grep -q usage
"$PROGRAM" init
printf '0\nBLOCK\n1\ngrid.dxf\n0\nEOF\n' > plan.dxf
"$PROGRAM" status | grep -qx "broken: plan.dxf refers to grid.dxf, which isn't there"
