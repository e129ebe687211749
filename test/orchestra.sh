#!/bin/sh
# Revises a score for 200 players at all speeds, while a librarian keeps reading the current set.
set -eu
. "$(dirname "$0")/helpers.sh"

# Checks that every part in the current set has the tempo of that set's score, and sets $tempo.
check_current() {
  set_folder=parts/$(readlink parts/current) || return 0
  tempo=$(grep '^tempo' "$set_folder/score.txt")
  matching=$(grep -lx "$tempo" "$set_folder"/*.pdf | wc -l)
  if [ "$matching" != 200 ]; then echo "$set_folder: only $matching parts have $tempo"; exit 1; fi
}

# read_until TEMPO: keeps checking the current set until it has that tempo, for 50 seconds at most.
read_until() {
  deadline=$(($(date +%s) + 50))
  while [ "$tempo" != "tempo $1" ]; do
    if [ "$(date +%s)" -gt $deadline ]; then tail log; exit 1; fi
    check_current
  done
}

printf '#!/bin/sh\nexec cp "$1" "$2"\n' > engrave
chmod +x engrave
large_score 60 > score.txt
"$PROGRAM" score.txt --engraver ./engrave --out parts --jobs 8 --keep 20 2> log &
rebuilder=$!
trap 'kill $rebuilder 2> /dev/null || true' EXIT
tempo=none
read_until 60

(
  next=61
  for pause in 0.05 0.4 0.5 0 0.7 1 0.35 1.5 0.1 0; do
    large_score $next > score.txt
    next=$((next + 1))
    sleep $pause
  done
) &
composer=$!
read_until 70
wait $composer
cmp score.txt parts/current/score.txt

kill -TERM $rebuilder
wait $rebuilder || test $? = 143
