# Helpers for scripts that try the built program, $PROGRAM, on a pretend mesh. The driver is sh, so
# the files status, copy and switch are its scripts. A radio runs the new firmware if there's a file
# NAME.new, and is down if there's a NAME.dead.

# Takes a new folder, the map's lines joined by commas, and the lines that the status script begins
# with. Reads the routes, as the arms of a `case`. A radio that has no arm is a gateway.
set_up() {
  mkdir "$1"
  cd "$1"
  echo "$2" | tr , '\n' > map
  echo firmware > image
  sha256=$(sha256sum image | cut -d ' ' -f 1)
  echo 'touch "$1.copied"' > copy
  echo 'touch "$1.new"; rm -f "$1.copied"' > switch
  cat > status <<END
$3
runs() { [ -e "\$1.new" ] && echo 2.0 || echo 1.0; }
via() { for r; do [ ! -e "\$r.dead" ] && [ "\$(runs \$r)" = "\$(runs \$1)" ] || return 1; done; }
case \$1 in
$(cat)
  *) via \$1 ;;
esac || exit 1
if [ -e "\$1.copied" ]; then echo "\$(runs \$1) $sha256"; else runs \$1; fi
END
}

# Starts from a run in which this radio confirmed its order.
record_obeyed() {
  mkdir state
  echo '{"version":"2.0","orders":{"'$1'":"obeyed"},"is_settled":true}' > state/orders.json
}

# Takes the exit code to expect and then any more options, which override those below. Reads the
# report to expect, and leaves the log in the file `log`.
expect_upgrade() {
  cat > expected
  expected_code=$1
  shift
  code=0
  timeout 60 "$PROGRAM" upgrade map image --to 2.0 --driver sh --state state --tries 1 \
    --wait 300ms --notice 100ms --soak 300ms "$@" > out 2> log || code=$?
  cat log
  diff expected out
  [ $code = $expected_code ]
}
