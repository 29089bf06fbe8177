#!/bin/sh
# Tries the built program, $PROGRAM, on a chain of radios whose driver ends the run, by exiting with
# 127, at a question that shouldn't be asked. The driver is sh, so the files status, copy and switch
# are its scripts.
set -e

# Takes a new folder, and the lines that the status script begins with.
set_up() {
  mkdir "$1"
  cd "$1"
  printf '%s\n' 'gateway gw' 'link gw mill' 'link mill farm' 'link farm barn' > map
  echo firmware > image
  echo 'exit 0' > copy
  echo 'touch "$1.new"' > switch
  echo "$2" > status
  cat >> status <<'END'
runs() { [ -e "$1.new" ] && echo 2.0 || echo 1.0; }
via() { for r; do [ ! -e "$r.dead" ] && [ "$(runs $r)" = "$(runs $1)" ] || return 1; done; }
case $1 in
  barn) via barn farm mill gw ;;
  farm) via farm mill gw ;;
  mill) via mill gw ;;
  school) via school town ;;
  *) via $1 ;;
esac || exit 1
echo "$(runs $1) 179c23f41ee27a7474df0662f97023168ddcf837989573fcddd5941adca62a68"
END
}

# Takes the exit code to expect and then any more options, and reads the report to expect.
expect_upgrade() {
  cat > expected
  expected_code=$1
  shift
  code=0
  "$PROGRAM" upgrade map image --to 2.0 --driver sh --state state --tries 1 --wait 300ms \
    --notice 100ms "$@" > out 2> log || code=$?
  cat log
  diff expected out
  [ $code = $expected_code ]
}

# A question to a radio behind one that is itself cut off ends the run.
strict='if [ ! -e gw.new ]; then
  [ $1 = barn ] && [ -e farm.new ] && exit 127
  [ $1 = farm ] && [ -e mill.new ] && exit 127
fi'

all_upgraded='Upgraded: 4
  barn
  farm
  gw
  mill
Still on the old firmware: 0
Missing: 0
Unknown: 0'

set_up healthy "$strict"
echo "$all_upgraded" | expect_upgrade 0
cd ..

# The first run ends after farm's wave, and the next leaves barn out from its first survey.
set_up resumed '[ $1 = gw ] && [ -e farm.new ] && exit 127'
expect_upgrade 2 < /dev/null
grep -q 'call for gw' log
{ echo "$strict"; tail -n +2 status; } > mended
mv mended status
echo "$all_upgraded" | expect_upgrade 0
cd ..

# Once farm has switched, barn gets just one question.
set_up dead_relay 'if [ $1 = barn ] && [ -e farm.new ]; then
  [ -e asked ] && exit 127
  touch asked
fi'
echo '[ $1 != mill ] || touch mill.dead' >> switch
expect_upgrade 1 <<END
Upgraded: 1
  gw
Still on the old firmware: 0
Missing: 1
  mill: took its order, and doesn't answer
Unknown: 2
  barn: took its order, and may only be out of reach
  farm: took its order, and may only be out of reach
Roofs to visit first:
  1. mill: could bring back 2 unknown radios
END
[ -e asked ]
cd ..

# On the new firmware, mill relays but never answers.
set_up mute_relay "$strict"'
[ $1 = mill ] && [ -e mill.new ] && exit 1'
expect_upgrade 1 <<END
Upgraded: 3
  barn
  farm
  gw
Still on the old firmware: 0
Missing: 1
  mill: took its order, and doesn't answer
Unknown: 0
Roofs to visit first:
  1. mill
END
cd ..

set_up trial "$strict"
printf '%s\n' 'gateway town' 'link town school' >> map
expect_upgrade 0 --soak 300ms --trial gw --trial mill --trial farm --trial barn <<END
Upgraded: 6
  barn
  farm
  gw
  mill
  school
  town
Still on the old firmware: 0
Missing: 0
Unknown: 0
Trial passed
END
