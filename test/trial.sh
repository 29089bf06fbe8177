#!/bin/sh
# Tries trials with the built program, $PROGRAM, on a town whose spare gateway leads to the barn.
# The driver is sh, so the files status, copy and switch are its scripts.
set -e

set_up() {
  mkdir "$1"
  cd "$1"
  printf '%s\n' 'gateway gw' 'gateway spare' 'link gw mill' 'link mill farm' 'link spare farm' \
    'link spare barn' > map
  echo firmware > image
  echo 'exit 0' > copy
  echo 'touch "$1.new"' > switch
  cat > status <<'END'
runs() { [ -e "$1.new" ] && echo 2.0 || echo 1.0; }
via() { for r; do [ ! -s "$r.dead" ] && [ "$(runs $r)" = "$(runs $1)" ] || return 1; done; }
case $1 in
  barn) via barn spare ;;
  farm) via farm spare || via farm mill gw ;;
  mill) via mill gw || via mill farm spare ;;
  *) via $1 ;;
esac || exit 1
echo "$(runs $1) 179c23f41ee27a7474df0662f97023168ddcf837989573fcddd5941adca62a68"
END
}

# Takes the exit code to expect, the image and then any more options, and reads the report to expect.
expect_upgrade() {
  cat > expected
  expected_code=$1
  shift
  code=0
  "$PROGRAM" upgrade map "$@" --to 2.0 --driver sh --state state --tries 1 --wait 300ms \
    --notice 100ms > out 2> log || code=$?
  cat log
  diff expected out
  [ $code = $expected_code ]
}

still_old='Still on the old firmware: 3
  farm: runs 1.0, and is ready to switch
  gw: runs 1.0, and is ready to switch
  mill: runs 1.0, and is ready to switch'

set_up bad_image
"$PROGRAM" plan map --trial spare --trial barn > out
diff - out <<END
trial wave 1: barn
trial wave 2: spare
wave 1: farm
wave 2: mill
wave 3: gw
END

expect_upgrade 2 image --soak 300ms --trial spare < /dev/null
grep -q barn log

echo 'echo dead > "$1.dead"' >> switch
for options in '--trial spare --trial barn' '--leave spare'; do
  expect_upgrade 1 image --soak 300ms $options <<END
Upgraded: 0
$still_old
Missing: 1
  spare: took its order, and doesn't answer
Unknown: 1
  barn: took its order, and may only be out of reach
Roofs to visit first:
  1. spare: could bring back 1 unknown radio
Trial not passed: barn spare
END
done
cd ..

set_up good_image
expect_upgrade 0 image --soak 300ms --trial spare --trial barn --trial-only <<END
Upgraded: 2
  barn
  spare
$still_old
Missing: 0
Unknown: 0
Trial passed
END

# The barn dies a second after the next run's first question.
mv status steady
echo 'mkdir fuse 2> /dev/null && { (sleep 1; echo dead > barn.dead) > /dev/null 2>&1 & }' > status
cat steady >> status
expect_upgrade 1 image --soak 4s <<END
Upgraded: 1
  spare
$still_old
Missing: 1
  barn: took its order, and doesn't answer
Unknown: 0
Roofs to visit first:
  1. barn
Trial not passed: barn
END

mv steady status
rm barn.dead
echo other firmware > rebuilt
expect_upgrade 2 rebuilt --soak 300ms < /dev/null
grep -q image log

expect_upgrade 0 image --soak 300ms --trial barn --trial spare <<END
Upgraded: 5
  barn
  farm
  gw
  mill
  spare
Still on the old firmware: 0
Missing: 0
Unknown: 0
Trial passed
END
