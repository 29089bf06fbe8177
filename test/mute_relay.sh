#!/bin/sh
# Tries meshes in which m goes on relaying for x, but never answers.
set -e
. "$(dirname "$0")/helpers.sh"

# Sets up two chains, where m goes mute once c has switched. Takes a new folder, and any more
# lines for the map.
set_up_chains() {
  set_up "$1" "gateway g, gateway h, link g m, link m x, link h a, link a b, link b c, $2" \
    '[ $1 = m ] && [ -e c.new ] && exit 1' <<END
  m) via m g ;;
  x) via x m g ;;
  a) via a h ;;
  b) via b a h ;;
  c) via c b a h ;;
END
}

set_up_chains separate
expect_upgrade 1 <<END
Upgraded: 4
  a
  b
  c
  h
Still on the old firmware: 2
  g: runs 1.0, and is kept as a route to m
  x: runs 1.0, and is behind a relay that doesn't answer
Missing: 1
  m: hasn't had its order, and doesn't answer
Unknown: 0
Roofs to visit first:
  1. m: holds up the upgrade
Run again when those are mended, or go on without them by adding --leave m
END
cd ..

# With another link on the map, x isn't left behind along with m.
set_up_chains joined 'link x c'
touch c.new
record_obeyed c
expect_upgrade 1 --leave m <<END
Upgraded: 5
  a
  b
  c
  g
  h
Still on the old firmware: 0
Missing: 0
Unknown: 2
  m: was left behind, and may only be out of reach
  x: hasn't had its order, and may only be out of reach
Roofs to visit first:
  1. m
  2. x
END
cd ..

# x only answers by way of the mute m, so it counts as silent. No radio is cut off yet, so nothing
# is switched. Since x is beside an upgraded radio, the advice names it.
set_up whole 'gateway g, gateway h, link g a, link g m, link m x, link x h' \
  '[ $1 = m ] && exit 1' <<END
  a) via a g ;;
  x) via x m g || via x h ;;
END
touch h.new
record_obeyed h
expect_upgrade 1 --leave m <<END
Upgraded: 1
  h
Still on the old firmware: 3
  a: runs 1.0, and is ready to switch
  g: runs 1.0, and is ready to switch
  x: runs 1.0, and is behind a relay that doesn't answer
Missing: 1
  m: was left behind, and doesn't answer
Unknown: 0
Roofs to visit first:
  1. x: holds up the upgrade
  2. m
Run again when those are mended, or go on without them by adding --leave x
END
