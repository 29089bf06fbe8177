#!/bin/sh
# A --notice of an hour keeps no wave dark for longer than --wait. If it did, the run would reach
# the time limit in `expect_upgrade`.
set -e
. "$(dirname "$0")/helpers.sh"

set_up pair 'gateway gw, link gw barn' <<END
  barn) via barn gw ;;
END

expect_upgrade 0 --notice 1h <<END
Upgraded: 2
  barn
  gw
Still on the old firmware: 0
Missing: 0
Unknown: 0
END
