// Which dilution a repeat takes, and when it's booked.
import ../controller { draws, pipette_work, results, routine, run, timeline }
import ../helpers { demo }

test "a strong sample is diluted further until it can be read" {
  events = run([routine("A", 500, `"slow":600`)])
  expect timeline(events) == [
    "0 dose A slow 100", "65 read A slow", "65 wash", "70 dose A slow 20", "135 read A slow",
    "135 wash", "140 dose A slow 5", "205 read A slow", "205 eject A",
  ]
  expect results(events, "A") == `{"slow":{"value":600.000,"dilution":20}}`
}

test "a mild dilution doesn't use up the sample that a further one needs" {
  expect results(run([routine("A", each(129, 130), `"slow":600`)]), "A")
    == `{"slow":{"value":600.000,"dilution":20}}`
}

// Nitrate's repeat leaves 5 µl, and iron's takes them while that's reacting.
test "nothing is set aside for the highest dilution, so another test's repeat may use it" {
  var setup = demo()
  setup.tests["iron"].reaction_seconds = 400
  events = run([routine("A", 235, `"nitrate":600,"iron":6`)], setup)
  expect draws(events, "A") == [100, 60, 20, 5]
  expect results(events, "A")
    == `{"nitrate":{"reason":"above_range_and_not_enough_sample"},"iron":{"value":6.000,"dilution":12}}`
}

test "a sample that's too strong for every dilution gets a reason" {
  events = run([routine("A", 500, `"quick":41,"acid":11`)])
  expect results(events, "A")
    == `{"quick":{"reason":"above_range"},"acid":{"reason":"above_range"}}`
}

test "a repeat goes ahead of waiting tests, with a wash on each side" {
  events = run([
    routine("A", 500, `"quick":20`),
    routine("B", 500, `"acid":1,"slow":1`),
    routine("C", 500, `"acid":1,"quick":1`),
  ])
  expect pipette_work(events).first_items(10) == [
    "0 dose A quick 40", "2 dose B acid 30", "4 wash", "9 dose B slow 100", "11 wash",
    "16 dose C acid 30", "18 wash", "23 dose A quick 10", "25 wash", "30 dose C quick 40",
  ]
}

test "a reading wins a tie with a booking, so its repeat goes first and nothing is doubted" {
  events = run([routine("A", 500, `"quick":20`), routine("B", 500, `"quick":1`, at: 15)])
  expect pipette_work(events)
    == ["0 dose A quick 40", "15 wash", "20 dose A quick 10", "22 wash", "27 dose B quick 40"]
}

// B's and C's repeats are both called for while the pipette is busy with A's.
test "repeats are dosed in the order that they were called for" {
  events = run(["A", "B", "C"].map(id => routine(id, 500, `"quick":20`)))
  expect pipette_work(events).filter(line => line.ends_with(" 10"))
    == ["20 dose A quick 10", "27 dose B quick 10", "34 dose C quick 10"]
}
