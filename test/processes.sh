#!/bin/sh
# Checks that no real process outlives its run, however the run or the built program ends.
set -eu
. "$(dirname "$0")/helpers.sh"

score() { printf '[part horn]\n%s\n[end]\n' "$1" > score.txt; }
published() { grep -qsx "$1" parts/current/horn.pdf; }

# A stuck engraver ignores SIGTERM, and leaves a helper in another session. Both hold a lock on the
# file `alive` for as long as they live.
cat > engrave <<'END'
#!/bin/sh
if grep -q stuck "$1"; then
  trap '' TERM
  exec 9> alive
  flock 9
  echo 'half a page' > "$2"
  setsid sleep 100 &
  touch started
  sleep 100
fi
cp "$1" "$2"
if grep -q hasty "$1"; then sleep 100 & fi
END
chmod +x engrave
all_gone() { flock -n alive true; }

start() {
  "$PROGRAM" score.txt --engraver ./engrave --out parts --attempts 1 "$@" 2> log &
  rebuilder=$!
}

get_stuck() {
  rm -f started
  score "stuck $1"
  wait_for test -e started
  if all_gone; then echo "the engraver should be running"; exit 1; fi
}

score first
start --jobs 1
trap 'kill $rebuilder 2> /dev/null || true' EXIT
wait_for published first

echo "a newer save"
get_stuck 1
score second
wait_for published second
all_gone

echo "an engraver that exits before its helper"
score hasty
wait_for grep -q 'still at work' log
published second

echo "SIGTERM"
get_stuck 2
kill -TERM $rebuilder
wait $rebuilder || test $? = 143
all_gone
published second
test ! -e parts/work

echo "SIGKILL"
start
get_stuck 3
kill -KILL $rebuilder
wait $rebuilder || test $? = 137
wait_for all_gone
published second

echo "a timeout"
start --timeout 2s
wait_for grep -q 'took too long' log
all_gone
published second

score third
wait_for published third
kill -TERM $rebuilder
wait $rebuilder || test $? = 143
