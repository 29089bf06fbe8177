#!/bin/sh
# Tries a mesh whose mill lacks a command, so that its driver passes on 126 or 127.
set -e
. "$(dirname "$0")/helpers.sh"

# Takes that exit code.
set_up_broken_mill() {
  set_up "$1" 'gateway gw, link gw barn, link gw mill' "[ \$1 = mill ] && exit $1" <<END
  barn | mill) via \$1 gw ;;
END
}

set_up_broken_mill 127
expect_upgrade 2 < /dev/null
grep -q mill log

expect_upgrade 0 --leave mill <<END
Upgraded: 2
  barn
  gw
Still on the old firmware: 0
Missing: 0
Unknown: 1
  mill: was left behind, and may only be out of reach
Roofs to visit first:
  1. mill
END
grep -q mill log
cd ..

# Once it has confirmed its order, --leave keeps it from ending the run, but doesn't excuse it.
set_up_broken_mill 126
touch mill.new
record_obeyed mill
expect_upgrade 1 --leave mill <<END
Upgraded: 2
  barn
  gw
Still on the old firmware: 0
Missing: 1
  mill: took its order, and doesn't answer
Unknown: 0
Roofs to visit first:
  1. mill
END
grep -q mill log
