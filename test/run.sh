#!/bin/sh
# Runs the built program, $PROGRAM, in an empty folder.
set -e

printf 'gateway hall\nlink hall barn\n' > town
"$PROGRAM" plan town | grep -q 'wave 2: hall'
