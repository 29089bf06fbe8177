#!/bin/sh
# Tries runs that find a trial of the radios spare and t in the state folder.
set -e
. "$(dirname "$0")/helpers.sh"

# Takes the orders that were confirmed, and whether the last run finished its wave's watch.
record_trial() {
  mkdir state
  cat > state/orders.json <<END
{"version":"2.0","orders":{$1},"is_settled":$2,
 "trial":{"radios":["spare","t"],"sha256":"$sha256","has_passed":false}}
END
}

both_obeyed='"spare":"obeyed","t":"obeyed"'

# The map lacks t's link to spare, so it takes a survey of every radio to find that the trial is
# back. After the next wave, surveys have to leave c out again, or a question to it ends the run.
set_up unmapped_link 'gateway g, gateway spare, link g a, link a b, link b c, link g t' \
  '[ $1 = c ] && [ -e b.new ] && [ ! -e g.new ] && exit 127' <<END
  a) via a g ;;
  b) via b a g ;;
  c) via c b a g ;;
  t) via t spare ;;
END
touch spare.new t.new
record_trial "$both_obeyed" true
expect_upgrade 0 <<END
Upgraded: 6
  a
  b
  c
  g
  spare
  t
Still on the old firmware: 0
Missing: 0
Unknown: 0
Trial passed
END
cd ..

# t has fallen back, and answers by way of the mute m. It awaits its copy, so it's no roof to visit.
set_up behind_mute_relay 'gateway g, gateway spare, link g m, link m t, link t spare' \
  '[ $1 = m ] && exit 1' <<END
  t) via t spare || via t m g ;;
END
touch spare.new g.copied
record_trial "$both_obeyed" true
expect_upgrade 1 <<END
Upgraded: 1
  spare
Still on the old firmware: 2
  g: runs 1.0, and is kept as a route to m
  t: runs 1.0, and awaits its copy
Missing: 1
  m: hasn't had its order, and doesn't answer
Unknown: 0
Roofs to visit first:
  1. m: holds up the upgrade
Run again when those are mended, or go on without them by adding --leave m
Trial not passed: t
END
grep -q '^t fell back' log
cd ..

# The last run was stopped during t's watch, so its fall-back just gets it another order.
set_up stopped_watch 'gateway g, gateway spare, link g a, link spare t' <<END
  a) via a g ;;
  t) via t spare ;;
END
record_trial '"t":"obeyed"' false
expect_upgrade 0 <<END
Upgraded: 4
  a
  g
  spare
  t
Still on the old firmware: 0
Missing: 0
Unknown: 0
Trial passed
END
