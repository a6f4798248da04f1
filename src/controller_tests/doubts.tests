// Which draws a strong tube casts doubt on, and what becomes of them.
import ../controller { draws, pipette_work, results, routine, run, timeline }
import ../helpers { demo }

test "a strong reading calls back a result that was read long before it" {
  events = run([routine("A", 104, `"acid":11`), routine("B", 500, `"quick":1`)])
  expect timeline(events) == [
    "0 dose A acid 30",
    "2 dose B quick 40",
    "17 read B quick",
    "25 read A acid",
    "25 doubt B quick after A",
    "25 eject A",
    "25 wash",
    "30 dose B quick 40",
    "45 read B quick",
    "45 eject B",
  ]
}

test "every draw from the next tube is doubted, and none from the one after" {
  events = run([
    routine("A", 500, `"slow":900`),
    routine("B", 500, `"slow":1,"quick":2`),
    routine("C", 500, `"slow":3`),
  ])
  expect timeline(events).filter(line => line.contains("doubt"))
    == ["65 doubt B slow after A", "65 doubt B quick after A"]
  expect results(events, "B")
    == `{"slow":{"value":1.000,"dilution":1},"quick":{"value":2.000,"dilution":1}}`
}

test "a wash between two tubes leaves no doubt, and nothing to wait for" {
  events = run([routine("A", 500, `"slow":900`), routine("B", 500, `"acid":1`)])
  expect timeline(events).has("32 eject B")
  expect not timeline(events).any(line => line.contains("doubt"))
}

// B is booked at 13, and the reader puts its dose off until 15, which is when A reads strong.
test "a draw that was booked before the last tube read strong is doubted as it's made" {
  events = run([routine("A", 500, `"quick":20,"acid":1`), routine("B", 500, `"quick":1`, at: 13)])
  expect timeline(events).first_items(5) == [
    "0 dose A quick 40",
    "2 dose A acid 30",
    "15 read A quick",
    "15 dose B quick 40",
    "15 doubt B quick after A",
  ]
  expect results(events, "B") == `{"quick":{"value":1.000,"dilution":1}}`
}

test "a draw that's sure to be doubted is still made if it was booked, even with none to spare" {
  events = run([routine("A", 500, `"quick":20,"acid":1`), routine("B", 50, `"quick":1`, at: 13)])
  expect timeline(events)[2..4] == ["15 read A quick", "15 dose B quick 40"]
  expect results(events, "B") == `{"quick":{"reason":"doubted_and_not_enough_sample"}}`
}

test "a doubted test is repeated in full if that fits, or else at the mildest dilution that does" {
  (volume_ul, dilution) = each((210, 1), (209, 5), (130, 5), (129, 20), (115, 20))
  events = run([routine("A", 500, `"slow":900`), routine("B", volume_ul, `"slow":1`)])
  expect results(events, "B") == "\{\"slow\":\{\"value\":1.000,\"dilution\":{dilution}}}"
}

test "a test that was read before it was doubted is diluted too" {
  events = run([routine("A", 104, `"acid":11`), routine("B", 60, `"quick":1`)])
  expect pipette_work(events)[2..] == ["25 wash", "30 dose B quick 10"]
  expect results(events, "B") == `{"quick":{"value":1.000,"dilution":4}}`
}

test "a doubted test that read above the range leaves enough for its highest dilution" {
  events = run([routine("A", 500, `"slow":900`), routine("B", 130, `"slow":600`)])
  expect draws(events, "B") == [100, 5]
  expect results(events, "B") == `{"slow":{"value":600.000,"dilution":20}}`
}

test "a doubted reading above the range is withheld too, if no draw fits" {
  events = run([routine("A", 600, `"nitrate":200`), routine("B", 154, `"nitrate":70`)], demo())
  expect results(events, "B") == `{"nitrate":{"reason":"doubted_and_not_enough_sample"}}`
}

test "a weak sample that carryover pushed above the range is repeated, even with no dilution" {
  events = run([routine("A", 500, `"acid":5000`), routine("B", 500, `"acid":1`)])
  expect results(events, "A") == `{"acid":{"reason":"above_range"}}`
  expect results(events, "B") == `{"acid":{"value":1.000,"dilution":1}}`
}

test "a doubted test's repeat goes ahead of waiting tests" {
  events = run([
    routine("A", 104, `"acid":11`),
    routine("B", 500, `"quick":1`),
    routine("C", 500, `"slow":1`, at: 25),
  ])
  expect pipette_work(events)[2..]
    == ["25 wash", "30 dose B quick 40", "32 wash", "37 dose C slow 100"]
}
