#!/bin/sh
# Tries a mesh whose mill starts to ask for a password once b has switched.
set -e
. "$(dirname "$0")/helpers.sh"

# A terminal stops a call with TTIN if it reads, and with TTOU if it turns off the echo first.
for signal in TTIN TTOU; do
  set_up $signal 'gateway g, link g a, link a b, link g mill' \
    '[ $1 = mill ] && [ -e b.new ] && { kill -'$signal' $$; exit 1; }' <<END
  a) via a g ;;
  b) via b a g ;;
  mill) via mill g ;;
END

  problem="the driver's status call for mill needed the terminal"
  expect_upgrade 2 < /dev/null
  grep -qx "meshup: $problem; mend the driver, or add --leave mill" log

  expect_upgrade 0 --leave mill <<END
Upgraded: 3
  a
  b
  g
Still on the old firmware: 0
Missing: 0
Unknown: 1
  mill: was left behind, and may only be out of reach
Roofs to visit first:
  1. mill
END
  grep -qx "$problem; going on, since it's left behind" log
  cd ..
done
