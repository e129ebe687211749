#!/bin/sh
# Runs the librarian's commands beside a real rebuilder, for a score with 200 parts.
set -eu
. "$(dirname "$0")/helpers.sh"
evidence="log listed warning"
umask 022

# score DRAFT: saves a score in which only player-7's music depends on the draft.
score() {
  { echo "# draft $1"; large_score 60 "cadenza $1"; } > new.txt
  mv new.txt score.txt
}

reprint() { "$PROGRAM" reprint parts > listed 2> warning; }
caught_up() { cmp -s score.txt parts/current/score.txt && reprint && test ! -s warning; }
warns() { reprint && grep -q "$1" warning; }

start() {
  "$PROGRAM" score.txt --engraver ./engrave --out parts --jobs 8 --keep 1 2> log &
  rebuilder=$!
}

# This engraver stamps its pages, so no two runs make the same file.
printf '#!/bin/sh\necho "stamped by $$" | cat - "$1" > "$2"\n' > engrave
chmod +x engrave
score 0
start
trap 'kill $rebuilder 2> /dev/null || true' EXIT
wait_for caught_up
test "$(grep -c '^new ' listed)" = 200

echo "twenty issues at once, whose umask doesn't keep other readers out"
issues=
for player in $(seq 20); do
  (umask 077; "$PROGRAM" issue parts 1 "player-$player" > /dev/null) &
  issues="$issues $!"
done
for issue in $issues; do wait "$issue"; done
reprint
test "$(grep -c '^new ' listed)" = 180
test "$(stat -c %a parts/.stands parts/.status | xargs)" = "644 644"
test "$("$PROGRAM" issue parts 1)" = "issued 200 parts from set 1"

echo "reprints while sets come and go"
(for draft in $(seq 8); do score "$draft"; sleep 0.4; done; touch finished) &
composer=$!
while [ ! -e finished ]; do reprint || { cat warning; exit 1; }; done
wait $composer
wait_for caught_up
test "$(tail -n +2 listed)" = "changed player-7, issued from set 1"
test -e parts/sets/1/player-200.pdf

echo "a mistake, a kill and a restart"
echo "more" >> score.txt
wait_for warns 'comes after \[end\]'
kill -KILL $rebuilder
wait $rebuilder || test $? = 137
wait_for warns 'no rebuilder is running'
score 0
start
wait_for caught_up
test "$(tail -n +2 listed)" = "nothing to reprint"

kill -TERM $rebuilder
wait $rebuilder || test $? = 143
