#!/bin/sh
# Shows what the built program, $PROGRAM, has on the disk while one of its calls hangs. The driver
# is sh, so the files status, copy and switch are its scripts. Two seconds into the call, they copy
# the state folder to `cut`, as a power cut would have left it.
set -e

set_up() {
  mkdir "$1"
  cd "$1"
  printf 'gateway gw\nlink gw barn\nlink gw mill\n' > map
  echo firmware > image
  echo 'exit 0' > copy
  echo 'touch "$1.new"' > switch
  cat > status <<'END'
runs() { [ -e "$1.new" ] && echo 2.0 || echo 1.0; }
[ "$(runs $1)" = "$(runs gw)" ] || exit 1
echo "$(runs $1) 179c23f41ee27a7474df0662f97023168ddcf837989573fcddd5941adca62a68"
END
}

# The run that goes on, and the one after the power cut, both have to give this report.
expect_report() {
  cat > expected
  for state in state cut; do
    code=0
    "$PROGRAM" upgrade map image --to 2.0 --driver sh --state $state --tries 1 --wait 300ms \
      --notice 100ms > out || code=$?
    diff expected out
    [ $code = 1 ]
  done
}

# The barn confirms its order at once, while the mill's hangs.
set_up confirmation
cat >> switch <<'END'
[ "$1" = mill ] || exit 0
sleep 2
cp -R state cut
exit 1
END
expect_report <<END
Upgraded: 0
Still on the old firmware: 1
  gw: runs 1.0, and is kept as a route to mill
Missing: 0
Unknown: 2
  barn: took its order, and may only be out of reach
  mill: may have had its order, and may only be out of reach
Roofs to visit first:
  1. mill: holds up the upgrade
Run again when those are mended, or go on without them by adding --leave mill
END
cd ..

# The barn has fallen back, and says so just once, while a question to the mill hangs.
set_up fall_back
mkdir state
echo '{"version":"2.0","orders":{"barn":"obeyed"},"is_settled":true}' > state/orders.json
mv status usual_status
cat - usual_status > status <<'END'
if [ "$1" = barn ]; then [ -e heard ] && exit 1; touch heard; echo 1.0; exit 0; fi
if [ "$1" = mill ] && [ ! -e cut ]; then sleep 2; cp -R state cut; fi
END
expect_report <<END
Upgraded: 0
Still on the old firmware: 2
  gw: runs 1.0, and is kept as a route to barn
  mill: runs 1.0, and is ready to switch
Missing: 1
  barn: hasn't had its order, and doesn't answer
Unknown: 0
Roofs to visit first:
  1. barn: holds up the upgrade
Run again when those are mended, or go on without them by adding --leave barn
END
