#!/bin/sh
# Upgrades the demo's town with the built program, $PROGRAM. It runs in an empty folder.
set -e

demo=$(dirname "$0")/../demo
export DEMO_RADIOS=radios
echo firmware > image

upgrade() {
  exec "$PROGRAM" upgrade "$demo/town.map" image --to 2.0 --driver "$demo/driver.py" \
    --state state --wait 2s
}

expect_exit() {
  [ "$1" = "$2" ] || { echo "expected exit code $1, but got $2"; exit 1; }
}

"$PROGRAM" plan "$demo/town.map" > out
diff - out <<END
wave 1: barn
wave 2: farm
wave 3: bakery mill
wave 4: church school
wave 5: library
END

# The first run is stopped partway, and keeps a second worker out until then.
export DEMO_BRICKED=mill
upgrade > out 2> log &
worker=$!
until [ -e radios/mill.ordered ]; do kill -0 $worker; sleep 0.05; done
code=0; (upgrade) 2> refusal || code=$?
kill -TERM $worker
expect_exit 2 $code
grep -q 'another upgrade is using the state folder' refusal
code=0; wait $worker || code=$?
expect_exit 143 $code
grep -q 'stopped; run the same command to go on' log

# The next run finishes, but the mill doesn't come back.
code=0; (upgrade) > out || code=$?
expect_exit 1 $code
diff - out <<END
Upgraded: 4
  bakery
  church
  library
  school
Still on the old firmware: 0
Missing: 1
  mill: took its order, and doesn't answer
Unknown: 2
  barn: took its order, and may only be out of reach
  farm: took its order, and may only be out of reach
Roofs to visit first:
  1. mill: could bring back 2 unknown radios
END

# Someone mends the mill.
export DEMO_BRICKED=
(upgrade) > out
grep -qx 'Upgraded: 7' out

code=0
"$PROGRAM" upgrade "$demo/town.map" image --to 2.0 --driver ./absent --state other 2> log || code=$?
expect_exit 2 $code
grep -q "can't run the driver" log
