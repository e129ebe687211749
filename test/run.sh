#!/bin/sh
# Tests the built program, $PROGRAM, with real files and processes. It runs in an empty folder.
set -eu
. "$(dirname "$0")/helpers.sh"
umask 022

# score TEMPO HORN: prints a score with that tempo and that music for the horn.
score() { printf '[shared]\n%s\n[part horn]\n%s\n[part oboe]\nc d e\n[end]\n' "$1" "$2"; }
published() { grep -qsx "$2" "parts/current/$1.pdf"; }

mkdir bin
cat > bin/engrave <<'END'
#!/bin/sh
basename "$1" .txt >> starts
if grep -q wrong "$1"; then echo "engraving"; echo "no such note" >&2; exit 3; fi
cp "$1" "$2"
END
chmod +x bin/engrave

score allegro first > score.txt
"$PROGRAM" score.txt --engraver bin/engrave --out parts 2> log &
rebuilder=$!
trap 'kill $rebuilder 2> /dev/null || true' EXIT
wait_for published horn first
test "$(readlink parts/current)" = sets/1

# Editors save in place, or by renaming a new file over the old.
score allegro second > score.txt
wait_for published horn second
score adagio second > new.txt
mv new.txt score.txt
wait_for published oboe adagio
test "$(sort starts | xargs)" = "horn horn horn oboe oboe"
cmp score.txt parts/current/score.txt

# Two files are joined, and the second has byte-order marks and lone CRs.
printf '[part flute]\nc d e\n\357\273\277# second file\n\357\273\277[part oboe]\nf g a\r' > new.txt
printf '[shared]\rtempo Presto\r\n[end]\n' >> new.txt
mv new.txt score.txt
wait_for published oboe 'tempo Presto'
printf '[part flute]\nc d e\n[shared]\ntempo Presto\n' | cmp - parts/current/flute.pdf
printf '[part oboe]\nf g a\n[shared]\ntempo Presto\n' | cmp - parts/current/oboe.pdf
cmp score.txt parts/current/score.txt

# A set that's deleted, or loses a part, comes back without the engraver.
last=$(basename "$(readlink parts/current)")
cp -r parts/current/ before
rm -r starts parts/*
wait_for test -e parts/current
test "$(readlink parts/current)" = "sets/$((last + 1))"
rm parts/current/oboe.pdf
wait_for test -e parts/current/oboe.pdf
test "$(readlink parts/current)" = "sets/$((last + 2))"
diff -r before parts/current
test "$(grep -c 'has gone missing' log)" = 2
test ! -e starts

# A part that can't be engraved holds back the whole set, and its log says why.
score presto wrong > score.txt
wait_for grep -q 'horn: the engraver exited with code 3; giving up' log
test "$(xargs < parts/logs/horn.log)" = "engraving no such note"
test "$(stat -c %a parts/logs/horn.log)" = "$(stat -c %a parts/current/oboe.pdf)"
published oboe 'tempo Presto'

kill -TERM $rebuilder
status=0
wait $rebuilder || status=$?
test $status = 143  # This is how the shell reports SIGTERM.
