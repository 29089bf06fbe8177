#!/bin/sh
# Tries trials on a town whose spare gateway leads to the barn.
set -e
. "$(dirname "$0")/helpers.sh"

# Takes a new folder.
set_up_town() {
  set_up "$1" \
    'gateway gw, gateway spare, link gw mill, link mill farm, link spare farm, link spare barn' <<END
  barn) via barn spare ;;
  farm) via farm spare || via farm mill gw ;;
  mill) via mill gw || via mill farm spare ;;
END
}

still_old='Still on the old firmware: 3
  farm: runs 1.0, and is ready to switch
  gw: runs 1.0, and is ready to switch
  mill: runs 1.0, and is ready to switch'

set_up_town bad_image
"$PROGRAM" plan map --trial spare --trial barn > out
diff - out <<END
trial wave 1: barn
trial wave 2: spare
wave 1: farm
wave 2: mill
wave 3: gw
END

expect_upgrade 2 --trial spare < /dev/null
grep -q barn log

echo 'touch "$1.dead"' >> switch
for options in '--trial spare --trial barn' '--leave spare'; do
  expect_upgrade 1 $options <<END
Upgraded: 0
$still_old
Missing: 1
  spare: took its order, and doesn't answer
Unknown: 1
  barn: took its order, and may only be out of reach
Roofs to visit first:
  1. spare: could bring back 1 unknown radio
Trial not passed: barn spare
END
done
cd ..

set_up_town good_image
expect_upgrade 0 --trial spare --trial barn --trial-only <<END
Upgraded: 2
  barn
  spare
$still_old
Missing: 0
Unknown: 0
Trial passed
END

# The barn dies a second after the next run's first question.
mv status steady
echo 'mkdir fuse 2> /dev/null && { (sleep 1; touch barn.dead) > /dev/null 2>&1 & }' > status
cat steady >> status
expect_upgrade 1 --soak 4s <<END
Upgraded: 1
  spare
$still_old
Missing: 1
  barn: took its order, and doesn't answer
Unknown: 0
Roofs to visit first:
  1. barn
Trial not passed: barn
END

mv steady status
rm barn.dead
mv image tried
echo other firmware > image
expect_upgrade 2 < /dev/null
grep -q image log

mv tried image
expect_upgrade 0 --trial barn --trial spare <<END
Upgraded: 5
  barn
  farm
  gw
  mill
  spare
Still on the old firmware: 0
Missing: 0
Unknown: 0
Trial passed
END
