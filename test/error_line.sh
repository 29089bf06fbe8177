#!/bin/sh
# Tries a healthy chain whose driver prints an error and exits with 0 for a radio that's cut off.
set -e
. "$(dirname "$0")/helpers.sh"

set_up chain 'gateway g, link g a, link a b' <<END
  a) via a g ;;
  b) via b a g ;;
END
mv status strict
echo 'sh strict "$1" || echo Connection refused' > status

expect_upgrade 0 <<END
Upgraded: 3
  a
  b
  g
Still on the old firmware: 0
Missing: 0
Unknown: 0
END
grep -q "^\"b\": the driver's status isn't" log
