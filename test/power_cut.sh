#!/bin/sh
# Shows what's on the disk while one of a run's calls hangs. Two seconds into the call, the driver
# copies the state folder to `cut`, as a power cut would have left it.
set -e
. "$(dirname "$0")/helpers.sh"

# Takes a new folder, and any lines that the status script begins with.
set_up_star() {
  set_up "$1" 'gateway gw, link gw barn, link gw mill' "$2" <<END
  barn | mill) via \$1 gw ;;
END
}

# The run that goes on, and the one after the power cut, both have to give this report.
expect_report() {
  cat > report
  expect_upgrade 1 < report
  expect_upgrade 1 --state cut < report
}

# The barn confirms its order at once, while the mill's hangs.
set_up_star confirmation
cat >> switch <<'END'
[ "$1" = mill ] || exit 0
sleep 2
cp -R state cut
exit 1
END
expect_report <<END
Upgraded: 0
Still on the old firmware: 1
  gw: runs 1.0, and is kept as a route to mill
Missing: 0
Unknown: 2
  barn: took its order, and may only be out of reach
  mill: may have had its order, and may only be out of reach
Roofs to visit first:
  1. mill: holds up the upgrade
Run again when those are mended, or go on without them by adding --leave mill
END
cd ..

# The barn has fallen back, and says so just once, while a question to the mill hangs.
set_up_star fall_back '
if [ $1 = barn ]; then [ -e heard ] && exit 1; touch heard; echo 1.0; exit 0; fi
if [ $1 = mill ] && [ ! -e cut ]; then sleep 2; cp -R state cut; fi'
record_obeyed barn
expect_report <<END
Upgraded: 0
Still on the old firmware: 2
  gw: runs 1.0, and is kept as a route to barn
  mill: runs 1.0, and is ready to switch
Missing: 1
  barn: hasn't had its order, and doesn't answer
Unknown: 0
Roofs to visit first:
  1. barn: holds up the upgrade
Run again when those are mended, or go on without them by adding --leave barn
END
