#!/bin/sh
# Runs --once as the librarian's script would, with real processes and a score with 200 parts.
set -eu

# score CADENZA: saves a score in which only player-7 has the cadenza.
score() {
  awk -v cadenza="$1" 'BEGIN {
    print "[shared]\ntempo 60"
    for (part = 1; part <= 200; part++) {
      print "[part player-" part "]"
      for (bar = 1; bar <= 500; bar++) print "c4 d8 e8 f4 g4 | a4 b4 c2 | bar " bar
      if (part == 7) print cadenza
    }
    print "[end]"
  }' > score.txt
}

# once CODE OUTPUT: checks that a run has that exit code and that standard output.
once() {
  : > starts
  status=0
  timeout 50 "$PROGRAM" score.txt --engraver ./engrave --out parts --once --jobs 8 --attempts 1 \
    > output 2> log || status=$?
  if [ "$status $(cat output)" != "$1 $2" ]; then echo "exit $status"; tail output log; exit 1; fi
}

# This engraver stamps its pages, so no two runs make the same file.
cat > engrave <<'END'
#!/bin/sh
basename "$1" .txt >> starts
if grep -q wrong "$1"; then exit 3; fi
echo "stamped by $$" | cat - "$1" > "$2"
END
chmod +x engrave

score first
once 0 "published set 1, engraved 200 of 200"
"$PROGRAM" issue parts 1

echo "one changed part"
score second
once 0 "published set 2, engraved 1 of 200"
test "$(cat starts)" = player-7
diff -r -x player-7.pdf -x score.txt parts/sets/1 parts/current
grep -qx second parts/current/player-7.pdf
test "$("$PROGRAM" reprint parts 2> /dev/null | xargs)" = "set 2 changed player-7, issued from set 1"

echo "a part that's given up"
score wrong
once 1 ""
grep -q 'given up: player-7' log

echo "an engraver that has been touched"
score second
once 0 "published set 3, engraved 0 of 200"
touch engrave
once 0 "published set 4, engraved 200 of 200"
