#!/bin/sh
# However the built program's output is lost, each tube on the rack leaves once, on one stream or
# the other.
. "$(dirname "$0")/common.sh"

write_setup 20 0.01 "\"a\": $(assay 300 '[5]')"

# Every third tube is strong. Each id ends in a line separator, which a log would escape.
awk 'BEGIN {
  for (n = 0; n < 20; n++) {
    printf "{\"id\":\"T%d\342\200\250\",\"volume_ul\":500,\"tests\":{\"a\":%d}}\n", n, n % 3 ? 1 : 200
  }
}' > tubes

# A live run's times depend on when it read its lines.
untimed() { sed 's/"at":[0-9]*,//' | sort; }
"$PROGRAM" setup.json --instant < tubes | grep '"ejected"' | untimed > expected

# check NAME CODE: the run has to end with that code and its message, and have ejected every tube.
check() {
  [ "$(cat code)" = "$2" ] || fail "$1: exit code $(cat code)"
  tail -n 1 err | grep -q '^feeder: output was lost: ' || fail "$1: it ended with $(tail -n 1 err)"
  { head -n "$(wc -l < out)" out | grep '"ejected"' || true; sed '$d' err; } | untimed > ejected
  cmp ejected expected || fail "$1: the tubes didn't each leave once"
}

# Runs the command that it's given on the tubes, and notes its exit code.
note_code() {
  code=0
  "$@" < tubes || code=$?
  echo "$code" > code
}

read_the_loads() { sed '/"loaded".*"T19/q' > out; }

note_code "$PROGRAM" setup.json --speed 100 2> err | read_the_loads
check "a reader that leaves" 3

note_code sh -c 'echo $$ > pid; exec env --default-signal=INT "$PROGRAM" setup.json --speed 100' \
  2> err | { read_the_loads; exec < /dev/null; kill -INT "$(cat pid)"; }
check "Ctrl-C" 130

# The file can't grow past 8 KB, which is partway through the ejections.
note_code sh -c 'ulimit -f 16; exec "$PROGRAM" setup.json --instant > out' 2>&1 | cat > err
grep -q '"ejected"' out && grep -q '"ejected"' err || fail "the file didn't fill up partway"
check "a file that fills up" 3

note_code "$PROGRAM" setup.json --speed 1000 2>&1 | head -n 1 > out
[ "$(cat code)" = 3 ] || fail "losing both streams gave exit code $(cat code)"
