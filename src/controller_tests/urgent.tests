// How urgent tubes go ahead, and when their results are printed.
import ../controller { pipette_work, results, routine, run, timeline, urgent }
import ../helpers { bench }
import ../setup { Setup }

test "an urgent tube cuts in between a routine tube's tests, after a wash" {
  events = run([routine("A", 500, `"slow":900,"quick":1`), urgent("S", 500, `"quick":2`, at: 1)])
  expect pipette_work(events)[..4]
    == ["0 dose A slow 100", "2 wash", "7 dose S quick 40", "10 dose A quick 40"]

  // It doesn't wait to hear that A is strong.
  expect timeline(events).has("22 eject S")
}

test "a routine dose that's booked stays ahead of an urgent tube" {
  events = run([routine("A", 500, `"slow":1,"acid":1`), urgent("S", 500, `"quick":2`, at: 3)])
  expect pipette_work(events)
    == ["0 dose A slow 100", "2 wash", "7 dose A acid 30", "9 wash", "14 dose S quick 40"]
}

test "the wash for an urgent tube is made after a routine one has left, even one with its id" {
  events = run([
    routine("A", 500, `"quick":1`),
    urgent("A", 500, `"quick":1`, at: 100),
    urgent("B", 500, `"quick":1`, at: 200),
    routine("C", 500, `"quick":1`, at: 300),
  ])
  expect pipette_work(events) == [
    "0 dose A quick 40",
    "100 wash",
    "105 dose A quick 40",
    "200 dose B quick 40",
    "300 dose C quick 40",
  ]
}

// A's repeat is called for at 15 and S1's at 22, while the pipette is busy until 23. S2's acid
// follows S1, so it's doubted, and its repeat is called for once A's has been booked.
test "urgent repeats, urgent first attempts, routine repeats and then the rest are booked" {
  events = run(
    [
      routine("A", 500, `"quick":20`),
      urgent("S1", 500, `"quick":20`, at: 1),
      routine("B", 500, `"slow":1,"acid":1,"quick":1`, at: 14),
      urgent("S2", 500, `"acid":1,"slow":1,"quick":1`, at: 14),
    ],
    Setup { ..bench(), rack_positions: 4 },
  )
  expect pipette_work(events).filter_map(line => line.cut_text(" dose ").1)[2..9] == [
    "S2 acid 30", "S2 slow 100", "S1 quick 10", "S2 quick 40", "A quick 10", "S2 acid 30",
    "B slow 100",
  ]
}

test "a strong urgent tube casts doubt on the remaining draws of the tube that it interrupted" {
  events = run([routine("A", 500, `"quick":1,"slow":1`), urgent("S", 500, `"slow":200`, at: 1)])
  expect timeline(events).filter(line => line.contains("doubt")) == ["72 doubt A slow after S"]
  expect results(events, "A")
    == `{"quick":{"value":1.000,"dilution":1},"slow":{"value":1.000,"dilution":1}}`
}

test "an urgent test that isn't run is printed as its tube is loaded" {
  expect timeline(run([urgent("S", 109, `"slow":1,"gold":1`)]))
    == ["0 result S slow", "0 result S gold", "0 eject S"]
}

test "an urgent result is printed when it's final, and the test that was just read comes first" {
  events = run([urgent("S1", 500, `"slow":1,"quick":1`), urgent("S2", 500, `"quick":1,"gold":1`)])
  expect timeline(events).filter(line => not line.contains("dose")) == [
    "0 result S2 gold", "17 read S1 quick", "17 result S1 quick", "20 read S2 quick",
    "65 read S1 slow", "65 result S1 slow", "65 result S2 quick", "65 eject S1", "65 eject S2",
  ]
}

// S2's quick is read before its acid, and neither can be repeated.
test "results that a doubt settles follow all the doubts, in their tube's order" {
  setup = Setup { ..bench(), incompatible: [] }
  events = run([urgent("S1", 110, `"slow":900`), urgent("S2", 80, `"acid":1,"quick":1`)], setup)
  expect timeline(events).filter(line => line.starts_with("65 ")) == [
    "65 read S1 slow",
    "65 doubt S2 acid after S1",
    "65 doubt S2 quick after S1",
    "65 result S1 slow",
    "65 result S2 acid",
    "65 result S2 quick",
    "65 eject S1",
    "65 eject S2",
  ]
}
