#!/bin/sh
# Tries the built program, $PROGRAM, on a mesh whose mill lacks a command, so that its driver passes
# on 126 or 127. The driver is sh, so the files status, copy and switch are its scripts.
set -e

set_up() {
  mkdir "$1"
  cd "$1"
  printf 'gateway gw\nlink gw barn\nlink gw mill\n' > map
  echo firmware > image
  echo 'exit 0' > copy
  echo 'touch "$1.new"' > switch
  echo "[ \"\$1\" = mill ] && exit $1" > status
  cat >> status <<'END'
runs() { [ -e "$1.new" ] && echo 2.0 || echo 1.0; }
[ "$(runs $1)" = "$(runs gw)" ] || exit 1
echo "$(runs $1) 179c23f41ee27a7474df0662f97023168ddcf837989573fcddd5941adca62a68"
END
}

# Takes the exit code to expect and then any more options, and reads the report to expect.
expect_upgrade() {
  cat > expected
  expected_code=$1
  shift
  code=0
  "$PROGRAM" upgrade map image --to 2.0 --driver sh --state state --tries 1 --wait 300ms \
    --notice 100ms "$@" > out 2> log || code=$?
  cat log
  diff expected out
  [ $code = $expected_code ]
  grep -q mill log
}

set_up 127
expect_upgrade 2 < /dev/null
expect_upgrade 0 --leave mill <<END
Upgraded: 2
  barn
  gw
Still on the old firmware: 0
Missing: 0
Unknown: 1
  mill: was left behind, and may only be out of reach
Roofs to visit first:
  1. mill
END
cd ..

# Once it has confirmed its order, --leave keeps it from ending the run, but doesn't excuse it.
set_up 126
touch mill.new
mkdir state
echo '{"version":"2.0","orders":{"mill":"obeyed"},"is_settled":true}' > state/orders.json
expect_upgrade 1 --leave mill <<END
Upgraded: 2
  barn
  gw
Still on the old firmware: 0
Missing: 1
  mill: took its order, and doesn't answer
Unknown: 0
Roofs to visit first:
  1. mill
END
