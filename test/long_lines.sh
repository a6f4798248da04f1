#!/bin/sh
# A line of a few megabytes mustn't hold up the tubes around it, whichever part of it is long.
. "$(dirname "$0")/common.sh"

write_setup 3 0 "\"a\": $(assay 60 '[5]')"

# Prints a piece 200,000 times, with its number in place of any %d.
many() { awk -v piece="$1" 'BEGIN { for (n = 0; n < 200000; n++) printf piece, n }'; }

# check NAME CODE TEXT: between two ordinary tubes, the line on standard input has to be answered
# with TEXT. Each run takes well under a second, unless its time grows faster than the line.
check() {
  {
    echo '{"id":"before","volume_ul":500,"tests":{"a":200}}'
    cat
    echo
    echo '{"id":"after","volume_ul":500,"tests":{"a":2}}'
  } > tubes
  code=0
  timeout -s KILL 20 "$PROGRAM" setup.json --instant < tubes > out 2> err || code=$?
  [ "$code" = "$2" ] || fail "$1: exit code $code"
  grep -qF "$3" out || fail "$1: never printed $3"
  grep -q '"ejected".*"before".*"value":200.000' out || fail "$1: the tube before had no result"
  grep -q '"ejected".*"after".*"value":2.000' out || fail "$1: the tube after had no result"
}

long=$(many 'abcdefghij')
printf '{"id":"%s","volume_ul":500,"tests":{"a":70}}' "$long" |
  check "a long id" 0 '"a":{"value":70.000'
printf '{"id":"X","volume_ul":500,"tests":{"%s":1}}' "$long" |
  check "a long test name" 0 'hij":{"reason":"unknown_test"}'
printf '{"id":"X","volume_ul":5%s,"tests":{"a":1}}' "$(many '0000000000')" |
  check "a long number" 1 '"rejected","at":0,"line":2'
printf '{"id":"X",%s"volume_ul":500,"tests":{"a":7}}' "$(many '          ')" |
  check "much space" 0 '"a":{"value":7.000'
printf '{"id":"X","volume_ul":500,"tests":{"a":%s' "$(many '[[[[[[[[[[')" |
  check "deep nesting" 1 '"rejected","at":0,"line":2'
printf '{%s"id":"X","volume_ul":500,"tests":{"a":7}}' "$(many '"f%d":1,')" |
  check "many fields" 1 '"rejected","at":0,"line":2'
printf '{"id":"X","volume_ul":500,"tests":{%s"t0":1}}' "$(many '"t%d":1,')" |
  check "a test that's named again after many" 1 '"rejected","at":0,"line":2'
printf '{"id":"X","volume_ul":500,"tests":{%s"a":7}}' "$(many '"t%d":1,')" |
  check "many tests" 0 '"t199999":{"reason":"unknown_test"},"a":{"value":7.000'
printf '{"id":"X","volume_ul":500,"tests":{%s"a":7},"urgent":true}' "$(many '"t%d":1,')" |
  check "many urgent tests" 0 '"tube":"X","test":"t199999","reason":"unknown_test"}'
printf '{"id":"X","volume_ul":500,"tests":{%s"a":7},"dilute":{"a":5,%s"b":1}}' \
  "$(many '"t%d":1,')" "$(many '"t%d":1,')" |
  check "many tests to dilute" 1 '"line":2,"reason":"dilute names a test or a dilution'
printf '{"id":"X","volume_ul":500,"tests":{"a":7},"dilute":{"a":5%s}}' "$(many '0000000000')" |
  check "a long dilution" 1 '"line":2,"reason":"dilute names a test or a dilution'
printf '{"rush":"%s"}' "$long" |
  check "a long id to rush" 1 'hij","reason":"no routine tube with this id is waiting"}'
printf '{%s"rush":"X"}' "$(many '"f%d":1,')" |
  check "a rush with many fields" 1 '"rejected","at":0,"line":2'
