// When the pipette is washed. The wash before an urgent dose is in urgent.tests.
import ../controller { pipette_work, results, routine, run, starting_at }
import ../helpers { demo }

test "incompatible tests have a wash between them, in either order" {
  events = run([routine("A", 500, `"slow":1,"acid":1`), routine("B", 500, `"slow":1`)])
  expect pipette_work(events)
    == ["0 dose A slow 100", "2 wash", "7 dose A acid 30", "9 wash", "14 dose B slow 100"]
}

test "a harmless test in between doesn't stand in for the wash" {
  events = run([routine("A", 500, `"acid":1,"quick":1,"slow":1`)])
  expect pipette_work(events)
    == ["0 dose A acid 30", "2 dose A quick 40", "4 wash", "9 dose A slow 100"]
}

test "the pipette is washed after a tube that's known to be strong, even for one with its id" {
  events = run([routine("A", 110, `"slow":900`), routine("A", 110, `"slow":1`)])
  expect pipette_work(events) == ["0 dose A slow 100", "65 wash", "70 dose A slow 100"]
}

test "a strong sample that's too short to be read as one doesn't taint the next" {
  events = run([routine("A", 60, `"slow":900,"quick":1`), routine("B", 500, `"slow":1`)])
  expect results(events, "B") == `{"slow":{"value":1.000,"dilution":1}}`
}

test "the wash for a skipped test follows all the tube's doses, and is shared with any other" {
  events = run([routine("A", 80, `"slow":1,"quick":1,"acid":1`), routine("B", 500, `"slow":1`)])
  expect pipette_work(events)
    == ["0 dose A quick 40", "2 dose A acid 30", "4 wash", "9 dose B slow 100"]
}

// Its reading is in range, but it would add 0.8 to B's value, or 0.1 if it's barely too strong.
test "a strong tube that starts diluted is followed by a wash, casts no doubt and keeps its value" {
  (nitrate, value) = each(("400", "400.000"), ("50.001", "50.000"))
  outfall = starting_at(20, "nitrate", routine("A", 500, "\"nitrate\":{nitrate}"))
  events = run([outfall, routine("B", 500, `"nitrate":1`)], demo())
  expect pipette_work(events) == ["0 dose A nitrate 5", "6 wash", "16 dose B nitrate 100"]
  expect results(events, "A") == "\{\"nitrate\":\{\"value\":{value},\"dilution\":20}}"
  expect results(events, "B") == `{"nitrate":{"value":1.000,"dilution":1}}`
}

test "the pipette is washed after it even if it has left, whatever the next tube's id" {
  outfall = starting_at(20, "nitrate", routine("A", 500, `"nitrate":400`))
  id = each("A", "B")
  events = run([outfall, routine(id, 500, `"nitrate":1`, at: 400)], demo())
  expect pipette_work(events) == ["0 dose A nitrate 5", "400 wash", "410 dose {id} nitrate 100"]
}

test "a weak tube that starts diluted is washed after too, once all its doses are made" {
  weak = starting_at(20, "nitrate", routine("B", 500, `"nitrate":49.9,"iron":1`))
  events = run([routine("A", 500, `"iron":1`), weak, routine("C", 500, `"iron":1`)], demo())
  expect pipette_work(events) == [
    "0 dose A iron 60", "6 dose B nitrate 5", "12 dose B iron 60", "18 wash", "28 dose C iron 60",
  ]
}

test "a starting dilution of 1 calls for no wash" {
  plain = starting_at(1, "nitrate", routine("A", 500, `"nitrate":1`))
  events = run([plain, routine("B", 500, `"iron":1`)], demo())
  expect pipette_work(events) == ["0 dose A nitrate 100", "6 dose B iron 60"]
}
