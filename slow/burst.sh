#!/bin/sh
# Has the built program, $PROGRAM, start 5,000 orders at once, and checks that ten of their
# confirmations are on the disk a second later. Run it in an empty folder, on an idle machine.
set -e

awk 'BEGIN { for (n = 0; n < 5000; n++) print "gateway r" n }' > map
echo firmware > image
cat > status <<END
[ -e "\$1.new" ] && echo 2.0 || echo 1.0 $(sha256sum image | cut -d ' ' -f 1)
END
cat > switch <<'END'
: > "$1.new"
case $1 in r?) (sleep 1; cp state/orders.json "$1.cut") > /dev/null 2>&1 & esac
END
"$PROGRAM" upgrade map image --to 2.0 --driver sh --state state --wait 2s --parallel 5000 \
  > out 2> log
grep -qx 'Upgraded: 5000' out
for n in 0 1 2 3 4 5 6 7 8 9; do grep -q "\"r$n\":\"obeyed\"" r$n.cut; done
