# What the scripts here share. This has no #! line, so it isn't run as a test itself.

# The files that are shown when a wait fails.
evidence=log

# wait_for TEST...: waits up to 30 seconds for the test to pass.
wait_for() {
  for _ in $(seq 300); do
    if "$@"; then return; fi
    sleep 0.1
  done
  echo "still not true: $*"
  cat $evidence
  exit 1
}

# large_score TEMPO [CADENZA]: prints 200 parts of 500 lines each. Only player-7 has the cadenza.
large_score() {
  awk -v tempo="$1" -v cadenza="${2-}" 'BEGIN {
    print "[shared]\ntempo " tempo
    for (part = 1; part <= 200; part++) {
      print "[part player-" part "]"
      for (bar = 1; bar <= 500; bar++) print "c4 d8 e8 f4 g4 | a4 b4 c2 | bar " bar
      if (part == 7 && cadenza != "") print cadenza
    }
    print "[end]"
  }'
}
