#!/bin/sh
# Runs README.md's trial on the demo's town with the built program, $PROGRAM.
set -e

demo=$(dirname "$0")/../demo
export DEMO_RADIOS=radios DEMO_MAP=spare.map
echo firmware > image

upgrade() {
  "$PROGRAM" upgrade "$demo/spare.map" image --to 2.0 --driver "$demo/driver.py" \
    --state state --wait 2s --soak 3s "$@" > out
  [ "$(tail -n 1 out)" = 'Trial passed' ]
}

upgrade --trial spare --trial bakery --trial-only
grep -qx 'Upgraded: 2' out
upgrade
grep -qx 'Upgraded: 8' out
