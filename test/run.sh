#!/bin/sh
# Runs the built program, $PROGRAM, with a real pipe, clock and signal, and on a long input.
. "$(dirname "$0")/common.sh"

acid='{ "sample_ul": 30, "reaction_seconds": 20, "max_reading": 10 }'
write_setup 50 0.01 "\"slow\": $(assay 300 '[5, 20]'), \"acid\": $acid" '[["acid", "slow"]]'

# The input stays open, and a strong tube still gets its repeat after SIGTERM.
mkfifo inlet
: > out
"$PROGRAM" setup.json --speed 200 < inlet > out &
feeder=$!
trap 'kill -9 "$feeder" 2> /dev/null || true' EXIT
exec 3> inlet
echo '{"id":"first","volume_ul":500,"tests":{"acid":2}}' >&3
await '"event":"ejected".*"first".*"value":2.000'
printf '%s\n' '{"id":"strong","volume_ul":500,"tests":{"slow":200}}' \
  '{"id":"late","volume_ul":500,"tests":{"acid":2},"at":1000000}' >&3
await '"event":"dosed".*"strong"'
kill -TERM "$feeder"
code=0
wait "$feeder" || code=$?
trap - EXIT
exec 3>&-
[ "$code" = 143 ] || fail "SIGTERM gave exit code $code"
await '"event":"rejected".*"late".*"the feeder was stopped"'
await '"event":"ejected".*"strong".*"value":200.000,"dilution":5'

# Each of 50,000 tubes leaves once, and none is overdrawn.
awk 'BEGIN {
  for (n = 0; n < 50000; n++) {
    printf "{\"id\":\"T%d\",\"volume_ul\":%d,\"tests\":{\"slow\":%d,\"acid\":%d}}\n",
      n, 100 + n % 211, (n % 13 == 0 ? n % 1500 : n % 50), n % 11
  }
}' > tubes
"$PROGRAM" setup.json --instant < tubes > out
awk -F '[:,"]+' '
  $3 == "loaded" { left[$7] = $9 + 0 }
  $3 == "dosed" { doses++; if ((left[$7] -= $11) < 0) wrong++ }
  $3 == "ejected" { if (gone[$7]++) wrong++; ejected++ }
  END { exit wrong || ejected != 50000 || doses < 50000 }
' out || fail "the long run broke a rule"

# The same tubes, with places kept, and some urgent or rushed while the most that may are waiting.
# Each leaves once, and an urgent one has had both its tests printed by then.
sed 's/"rack_positions": 50,/& "urgent_positions": 5,/' setup.json > reserved.json
awk '
  NR % 100 == 0 { sub(/}$/, ",\"urgent\":true}") }
  { print }
  NR % 100 == 50 && NR > 100 { printf "{\"rush\":\"T%d\"}\n", NR - 2 }
' tubes | "$PROGRAM" reserved.json --instant > out
awk -F '[:,"]+' '
  $3 == "loaded" { if (/"urgent"/) { due[$7] = 2; urgent++ } else if (++routine > 45) wrong++ }
  $3 == "result" { printed[$7]++ }
  $3 == "ejected" {
    if (gone[$7]++ || printed[$7] != due[$7]) wrong++
    if (!due[$7]) routine--
    ejected++
  }
  END { exit wrong || ejected != 50000 || urgent != 999 }
' out || fail "the long run with urgent tubes broke a rule"

# The same tubes, with "slow" started at a dilution of 5 in every third. None is dosed at a milder
# one. Tube n has n % 50 of it, unless it's one of the strong ones, and no value is off by more than
# a tube that's in range can carry over.
awk 'NR % 3 == 1 { sub(/}$/, ",\"dilute\":{\"slow\":5}}") } { print }' tubes |
  "$PROGRAM" setup.json --instant > out
awk -F '[:,"{}]+' '
  { n = substr($7, 2) + 0 }
  $3 == "dosed" && $9 == "slow" && n % 3 == 0 { diluted++; if ($13 < 5) wrong++ }
  $3 == "ejected" { if (gone[n]++) wrong++; ejected++ }
  $3 == "ejected" && $12 == "value" {
    values++
    error = $13 - (n % 13 == 0 ? n % 1500 : n % 50)
    if (error < -0.01 || error > 0.51) wrong++
  }
  END { exit wrong || ejected != 50000 || diluted < 16667 || values < 40000 }
' out || fail "the long run with starting dilutions broke a rule"

# A signal comes while nobody is reading the output. Standard error gets its one line, and no more.
mkfifo outlet
"$PROGRAM" setup.json --instant < tubes > outlet 2> err &
feeder=$!
trap 'kill -9 "$feeder" 2> /dev/null || true' EXIT
exec 3< outlet
read -r _ <&3
sleep 1
kill -TERM "$feeder"
sleep 6
cat <&3 > out
code=0
wait "$feeder" || code=$?
trap - EXIT
[ "$code" = 143 ] || fail "SIGTERM behind a slow reader gave exit code $code"
[ "$(sed 's/[0-9]*$/N/' err)" = "feeder: stopped, and read no input after line N" ] ||
  fail "standard error had: $(cat err)"
