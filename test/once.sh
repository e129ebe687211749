#!/bin/sh
# Runs --once as the librarian's script would, with real processes and a score with 200 parts.
set -eu
. "$(dirname "$0")/helpers.sh"

# score CADENZA: saves a score in which only player-7 has the cadenza.
score() { large_score 60 "$1" > score.txt; }

# once CODE OUTPUT: checks that a run has that exit code and that standard output.
once() {
  : > starts
  status=0
  timeout 50 "$PROGRAM" score.txt --engraver ./engrave --out parts --once --jobs 8 --attempts 1 \
    > output 2> log || status=$?
  if [ "$status $(cat output)" != "$1 $2" ]; then echo "exit $status"; tail output log; exit 1; fi
}

# This engraver stamps its pages, so no two runs make the same file.
cat > engrave <<'END'
#!/bin/sh
basename "$1" .txt >> starts
if grep -q wrong "$1"; then exit 3; fi
echo "stamped by $$" | cat - "$1" > "$2"
END
chmod +x engrave

score first
once 0 "published set 1, engraved 200 of 200"
"$PROGRAM" issue parts 1

echo "one changed part"
score second
once 0 "published set 2, engraved 1 of 200"
test "$(cat starts)" = player-7
diff -r -x player-7.pdf -x score.txt parts/sets/1 parts/current
grep -qx second parts/current/player-7.pdf
test "$("$PROGRAM" reprint parts 2> /dev/null | xargs)" = "set 2 changed player-7, issued from set 1"

echo "a part that's given up"
score wrong
once 1 ""
grep -q 'given up: player-7' log

echo "an engraver that has been touched"
score second
once 0 "published set 3, engraved 0 of 200"
touch engrave
once 0 "published set 4, engraved 200 of 200"

echo "the same engraver by another name"
"$PROGRAM" score.txt --engraver "$PWD/engrave" --out parts --once --jobs 8 > output 2> log
test "$(cat output)" = "published set 5, engraved 200 of 200"
once 0 "published set 6, engraved 200 of 200"

echo "links that were made by hand"
ln -sfn "$PWD/parts/sets/4/" parts/current
once 0 "published set 7, engraved 0 of 200"
mkdir other
cp -r parts/sets other/sets
for target in parts/sets/4 ../other/sets/4; do
  ln -sfn $target parts/current
  if "$PROGRAM" reprint parts > output 2> log; then exit 1; fi
  grep -q "there's no current set" log
done
once 0 "published set 8, engraved 200 of 200"

echo "a set whose score has been edited"
echo "# checked" >> parts/sets/8/score.txt
if "$PROGRAM" issue parts 8 > output 2> log; then exit 1; fi
grep -q "score.txt of set 8" log

echo "an engraver that touches itself"
# Without -c, touch opens the file for writing, and no other copy can start meanwhile.
echo 'touch -c "$0"; sleep 0.2' >> engrave
once 1 ""
grep -q 'the engraver keeps changing' log
test "$(readlink parts/current)" = sets/8
