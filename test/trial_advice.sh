#!/bin/sh
# Follows the report's advice for a trial that's held up by a dead radio.
set -e
. "$(dirname "$0")/helpers.sh"

set_up chain 'gateway g, gateway spare, link g a, link a b, link b spare' <<END
  a) via a g || via a b spare ;;
  b) via b spare || via b a g ;;
END

touch spare.dead
expect_upgrade 1 --trial spare <<END
Upgraded: 0
Still on the old firmware: 3
  a: runs 1.0, and is kept as a route to spare
  b: runs 1.0, and is kept as a route to spare
  g: runs 1.0, and is kept as a route to spare
Missing: 1
  spare: hasn't had its order, and doesn't answer
Unknown: 0
Roofs to visit first:
  1. spare: holds up the upgrade
Run again when those are mended, or choose another trial
Trial not passed: spare
END

mv spare.dead a.dead
expect_upgrade 1 --trial spare <<END
Upgraded: 0
Still on the old firmware: 3
  b: runs 1.0, and is kept as a route to a
  g: runs 1.0, and is kept as a route to a
  spare: runs 1.0, and is kept as a route to a
Missing: 1
  a: hasn't had its order, and doesn't answer
Unknown: 0
Roofs to visit first:
  1. a: holds up the upgrade
Run again when those are mended, or go on without them by adding --leave a --leave b
Trial not passed: spare
END

expect_upgrade 0 --trial spare --leave a --leave b <<END
Upgraded: 2
  g
  spare
Still on the old firmware: 0
Missing: 0
Unknown: 2
  a: was left behind, and may only be out of reach
  b: was left behind, and may only be out of reach
Roofs to visit first:
  1. a
  2. b
Trial passed
END
cd ..

set_up dead_trial_radio 'gateway g, gateway spare, link g a, link spare t' <<END
  a) via a g ;;
  t) via t spare ;;
END

touch t.dead
expect_upgrade 1 --trial spare --trial t <<END
Upgraded: 0
Still on the old firmware: 3
  a: runs 1.0, and is ready to switch
  g: runs 1.0, and is ready to switch
  spare: runs 1.0, and is kept as a route to t
Missing: 1
  t: hasn't had its order, and doesn't answer
Unknown: 0
Roofs to visit first:
  1. t: holds up the upgrade
Run again when those are mended, or choose another trial
Trial not passed: spare t
END
