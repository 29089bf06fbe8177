#!/bin/sh
# Tries a trial whose radios are back on the old firmware some time after --trial-only.
set -e
. "$(dirname "$0")/helpers.sh"

set_up town 'gateway g, gateway spare, link g a, link a t, link t m, link m spare' <<END
  a) via a g || via a t m spare ;;
  t) via t a g || via t m spare ;;
  m) via m spare || via m t a g ;;
END

others='  a: runs 1.0, and is ready to switch
  g: runs 1.0, and is ready to switch'

expect_upgrade 0 --trial spare --trial m --trial t --trial-only <<END
Upgraded: 3
  m
  spare
  t
Still on the old firmware: 2
$others
Missing: 0
Unknown: 0
Trial passed
END

# With its relay dead, t is only heard just before the report.
rm t.new
touch m.dead
expect_upgrade 1 <<END
Upgraded: 1
  spare
Still on the old firmware: 3
$others
  t: runs 1.0, and awaits its copy
Missing: 1
  m: took its order, and doesn't answer
Unknown: 0
Roofs to visit first:
  1. m
Trial not passed: m t
END
grep -q '^t fell back' log

# The relay comes back on the old firmware too. That fails the trial, but only for one run.
rm m.new m.dead
expect_upgrade 1 <<END
Upgraded: 1
  spare
Still on the old firmware: 4
$others
  m: runs 1.0, and awaits its copy
  t: runs 1.0, and awaits its copy
Missing: 0
Unknown: 0
Trial not passed: m t
END
[ "$(grep 'fell back' log)" = 'm fell back to the old firmware' ]

expect_upgrade 0 <<END
Upgraded: 5
  a
  g
  m
  spare
  t
Still on the old firmware: 0
Missing: 0
Unknown: 0
Trial passed
END
