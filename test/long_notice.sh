#!/bin/sh
# With the built program, $PROGRAM, a --notice of an hour keeps no wave dark for longer than --wait.
# The driver is sh, so the files status, copy and switch are its scripts.
set -e

printf 'gateway gw\nlink gw barn\n' > map
echo firmware > image
echo 'exit 0' > copy
echo 'touch "$1.new"' > switch
cat > status <<'END'
runs() { [ -e "$1.new" ] && echo 2.0 || echo 1.0; }
[ "$(runs $1)" = "$(runs gw)" ] || exit 1
echo "$(runs $1) 179c23f41ee27a7474df0662f97023168ddcf837989573fcddd5941adca62a68"
END
timeout 60 "$PROGRAM" upgrade map image --to 2.0 --driver sh --state state --tries 1 --wait 300ms \
  --notice 1h > out
diff - out <<END
Upgraded: 2
  barn
  gw
Still on the old firmware: 0
Missing: 0
Unknown: 0
END
