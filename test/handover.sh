#!/bin/sh
# A feeder that's stopped leaves a real pipe at the start of a line, for another to carry on from.
. "$(dirname "$0")/common.sh"

write_setup 3 0 "\"a\": $(assay 60 '[]')"

# Stops a feeder on standard input once its first tube has left, and sets `last` to the line that
# it names.
run_and_stop() {
  : > out
  exec 3<&0
  "$PROGRAM" setup.json --speed 500 <&3 > out 2> err &
  feeder=$!
  await '"ejected"'
  kill -TERM "$feeder"
  wait "$feeder" 2> /dev/null || [ $? = 143 ] || fail "SIGTERM gave the wrong exit code"
  last=$(sed -n 's/^feeder: stopped, and read no input after line //p' err)
}

# check_answers COUNT: the tubes up to that one have each been answered once, and no others have.
check_answers() {
  awk -F '"tube":"T' -v count="$1" '
    /"ejected"|"rejected"/ { n = $2 + 0; if (n < 1 || n > count || seen[n]++) wrong++; answered++ }
    END { exit wrong || answered != count }
  ' out || fail "with $padding spaces, the first $1 tubes weren't each answered once"
}

# The padding moves where the reads end.
for padding in 0 1 2 3 5 8 13 10000; do
  awk -v padding="$padding" 'BEGIN {
    while (length(spaces) < padding) spaces = spaces " "
    for (n = 1; n <= 1000; n++) {
      printf "{\"id\":\"T%d\",%s\"volume_ul\":600,\"tests\":{\"a\":1},\"at\":%d}\n", n, spaces, n * 90
    }
  }' > tubes
  cat tubes | {
    run_and_stop
    check_answers "$last"
    "$PROGRAM" setup.json --instant >> out || fail "the second feeder didn't start on a whole line"
    check_answers 1000
  }
done

# Nothing is taken from a file, so a line that's only partly read isn't turned away.
run_and_stop < tubes
check_answers "$last"

# check_rest NAME ANSWER LEFT COMMAND: the stop finds line 2 begun, and the command then writes the
# rest. The line's rejection has to begin with ANSWER, and LEFT has to stay in the pipe.
check_rest() {
  : > out
  {
    printf '%s\n%s' '{"id":"T1","volume_ul":600,"tests":{"a":1}}' '{"id":"T2",'
    await '"stopping"'
    "$4"
  } | { run_and_stop; echo "$last" > named; cat > left; }
  [ "$(cat named)" = 2 ] || fail "$1: standard error had $(cat err)"
  [ "$(grep -c '"rejected"' out)" = 1 ] && grep -qF "\"line\":2,$2" out || fail "$1: wrong answer"
  [ "$(tr -s ' ' < left)" = "$3" ] || fail "$1: it left $(head -c 80 left)"
}

rest='"volume_ul":600,"tests":{"a":1}}'
long_rest() { printf '%50000s%s\nnext\n' '' "$rest"; }
unended_rest() { printf '%s' "$rest"; }
late_rest() { await '"rejected"'; echo "$rest"; }
slow_rest() { await '"rejected"' ' '; echo " $rest"; }

check_rest "a long rest" '"tube":"T2"' next long_rest
check_rest "a rest with no newline" '"tube":"T2"' '' unended_rest
check_rest "a rest that's late" '"reason"' "$rest" late_rest
check_rest "a rest that trickles in" '"reason"' " $rest" slow_rest
