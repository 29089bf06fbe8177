#!/bin/sh
# Tries a chain whose driver ends the run with 127 at a question that shouldn't be asked.
set -e
. "$(dirname "$0")/helpers.sh"

# Takes a new folder, and the lines that the status script begins with.
set_up_chain() {
  set_up "$1" 'gateway gw, link gw mill, link mill farm, link farm barn' "$2" <<END
  mill) via mill gw ;;
  farm) via farm mill gw ;;
  barn) via barn farm mill gw ;;
  school) via school town ;;
END
}

# A question to a radio behind one that is itself cut off ends the run.
strict='if [ ! -e gw.new ]; then
  [ $1 = barn ] && [ -e farm.new ] && exit 127
  [ $1 = farm ] && [ -e mill.new ] && exit 127
fi'

all_upgraded='Upgraded: 4
  barn
  farm
  gw
  mill
Still on the old firmware: 0
Missing: 0
Unknown: 0'

set_up_chain healthy "$strict"
echo "$all_upgraded" | expect_upgrade 0
cd ..

# The first run ends after farm's wave, and the next leaves barn out from its first survey.
set_up_chain resumed '[ $1 = gw ] && [ -e farm.new ] && exit 127'
expect_upgrade 2 < /dev/null
grep -q 'call for gw' log
{ echo "$strict"; tail -n +2 status; } > mended
mv mended status
echo "$all_upgraded" | expect_upgrade 0
cd ..

# Once farm has switched, barn gets just one question.
set_up_chain dead_relay 'if [ $1 = barn ] && [ -e farm.new ]; then
  [ -e asked ] && exit 127
  touch asked
fi'
echo '[ $1 != mill ] || touch mill.dead' >> switch
expect_upgrade 1 <<END
Upgraded: 1
  gw
Still on the old firmware: 0
Missing: 1
  mill: took its order, and doesn't answer
Unknown: 2
  barn: took its order, and may only be out of reach
  farm: took its order, and may only be out of reach
Roofs to visit first:
  1. mill: could bring back 2 unknown radios
END
[ -e asked ]
cd ..

# On the new firmware, mill relays but never answers.
set_up_chain mute_relay "$strict"'
[ $1 = mill ] && [ -e mill.new ] && exit 1'
expect_upgrade 1 <<END
Upgraded: 3
  barn
  farm
  gw
Still on the old firmware: 0
Missing: 1
  mill: took its order, and doesn't answer
Unknown: 0
Roofs to visit first:
  1. mill
END
cd ..

set_up_chain trial "$strict"
printf '%s\n' 'gateway town' 'link town school' >> map
expect_upgrade 0 --trial gw --trial mill --trial farm --trial barn <<END
Upgraded: 6
  barn
  farm
  gw
  mill
  school
  town
Still on the old firmware: 0
Missing: 0
Unknown: 0
Trial passed
END
