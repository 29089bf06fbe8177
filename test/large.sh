#!/bin/sh
# Tries the built program, $PROGRAM, on meshes that are larger than a town's.
set -e

# A grid of 40,000 radios, with a gateway in one corner.
awk 'BEGIN {
  print "gateway r0-0"
  for (x = 0; x < 200; x++) for (y = 0; y < 200; y++) {
    if (x) print "link r" x "-" y " r" x - 1 "-" y
    if (y) print "link r" x "-" y " r" x "-" y - 1
  }
}' > grid.map
"$PROGRAM" plan grid.map > out
[ "$(wc -l < out)" -eq 399 ]
[ "$(head -n 1 out)" = "wave 1: r199-199" ]

# With a second gateway, half of the grid is a trial.
echo 'gateway r199-0' >> grid.map
trial=$(awk 'BEGIN { for (x = 100; x < 200; x++) for (y = 0; y < 200; y++) print "--trial r" x "-" y }')
"$PROGRAM" plan grid.map $trial > out
[ "$(grep -c '^trial wave' out)" -eq 299 ]
[ "$(sed -n 300p out)" = "wave 1: r99-199" ]

# A tree of 1,021 radios, where the route to g-3-7 is g and then g-3. A reboot takes no time.
awk 'BEGIN {
  print "gateway g"
  for (a = 0; a < 20; a++) {
    print "link g g-" a
    for (b = 0; b < 50; b++) print "link g-" a " g-" a "-" b
  }
}' > tree.map
mkdir radios
echo firmware > image
DIGEST=$(sha256sum image | cut -d ' ' -f 1)
export DIGEST
cat > driver <<'END'
#!/bin/sh
version_of() { if [ -e "radios/$1.new" ]; then version=2.0; else version=1.0; fi; }
version_of "$2"; own=$version; relay=$2
while [ "$relay" != g ]; do
  relay=${relay%-*}
  version_of "$relay"
  [ "$version" = "$own" ] || exit 1
done
case $1 in
  status) if [ -e "radios/$2.staged" ]; then echo "$own $DIGEST"; else echo "$own"; fi ;;
  copy) : > "radios/$2.staged" ;;
  switch) : > "radios/$2.new" ;;
esac
END
chmod +x driver
"$PROGRAM" upgrade tree.map image --to 2.0 --driver ./driver --state state --wait 200ms > out 2> log
grep -qx 'Upgraded: 1021' out
