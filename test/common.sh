# What the scripts here share. Each starts in an empty folder, with the built program in $PROGRAM.
set -eu

fail() { echo "$1" >&2; exit 1; }

# assay SECONDS DILUTIONS: prints a test that draws 100 microliters, and reads up to 50.
assay() {
  printf '{ "sample_ul": 100, "reaction_seconds": %s, "max_reading": 50, "dilutions": %s }' "$1" "$2"
}

# write_setup POSITIONS CARRYOVER TESTS [INCOMPATIBLE]: writes setup.json.
write_setup() {
  cat > setup.json <<END
{
  "rack_positions": $1, "dead_volume_ul": 10, "carryover": $2,
  "dose_seconds": 2, "wash_seconds": 5, "read_seconds": 3,
  "tests": { $3 },
  "incompatible": ${4-[]}
}
END
}

# await TEXT [FILLER]: waits for the text to appear in the file out, and prints the filler
# meanwhile. If it never does, this kills any $feeder and fails.
await() {
  tries=0
  until grep -q "$1" out; do
    tries=$((tries + 1))
    [ "$tries" -le 600 ] || { kill -9 "${feeder-}" || true; fail "never printed $1"; }
    printf '%s' "${2-}"
    sleep 0.05
  done
}
