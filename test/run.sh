#!/bin/sh
# Tries the built program, $PROGRAM, on real files. It runs in an empty folder.
set -eu

"$PROGRAM" create disk --size 1M
"$PROGRAM" list disk | grep -qx '253 clusters of 4096 bytes, with 8-bit entries'
