import ./helpers { bench }

fn complaint(line: Str) -> Text {
  if Request.parse(line, bench()) is :bad(reason) { reason } else { "accepted" }
}

test "a rush names a tube, and may have a time" {
  expect Request.parse(`{"rush":"T7"}`, bench()) == :rush(Rush { tube: "T7", at: 0 })
  expect Request.parse(`{"at":40,"rush":"T7"}`, bench()) == :rush(Rush { tube: "T7", at: 40 })
  expect Request.parse(`{"ru\u0073h":"T7"}`, bench()) == :rush(Rush { tube: "T7", at: 0 })
}

// The JSON reader gives an unknown name by its column.
test "a bad line's reason points to the field that's wrong, in a rush or in a tube" {
  (line, field) = each(
    (`{"rush":7}`, `"rush"`),
    (`{"rush":null}`, `"rush"`),
    (`{"rush":"T7","at":-1}`, `"at"`),
    (`{"rush":"T7","urgent":true}`, "column 14"),
    (`{"id":"A","volume_ul":100,"tests":{"a":1},"rush":"A"}`, "column 43"),
    (`{"at":40}`, `"id"`),
  )
  expect complaint(line).contains(field)
}

// The setup offers "quick" too, and not "gold".
fn diluting(dilute: Str) -> Text {
  `{"id":"A","volume_ul":100,"tests":{"slow":1,"acid":1,"gold":1},"dilute":` + dilute + "}"
}

test "dilute may give an offered test of the tube one of its dilutions, or 1" {
  expect complaint(diluting(each(`{}`, `{"slow":5}`, `{"acid":1,"slow":20}`))) == "accepted"
}

test "any other name or dilution makes a bad line" {
  dilute = each(
    `{"quick":4}`,
    `{"quick":1}`,
    `{"gold":1}`,
    `{"lead":5}`,
    `{"slow":5,"acid":5}`,
    `{"slow":4}`,
    `{"slow":10}`,
    `{"slow":0}`,
    `{"slow":-5}`,
    `{"slow":2.5}`,
    `{"slow":5.0}`,
    `{"slow":"5"}`,
    `{"slow":null}`,
    `{"slow":[5]}`,
    `{"slow":1000001}`,
    `{"slow":99999999999999999999}`,
    `{"a b.c":0}`,
  )
  expect complaint(diluting(dilute))
    == "dilute names a test or a dilution that this tube cannot have"
}

test "any other fault in a line with dilute gets its own reason" {
  (dilute, reason) = each(
    (`5`, `"dilute": must be an object`),
    (`[]`, `"dilute": must be an object`),
    (`null`, `"dilute": is null`),
    (`{"slow":5,"slow":5}`, `"dilute.*": appears twice`),
    (`{"slow":}`, "syntax error"),
    (`{},"at":-1`, `"at": must be`),
  )
  expect complaint(diluting(dilute)).contains(reason)
}

test "a misspelled dilute gets a hint, as a misspelled urgent does" {
  (typo, name) = each(("dilut", "dilute"), ("dilutte", "dilute"), ("urgnt", "urgent"))
  expect complaint(diluting(`{"slow":5}`).replace("dilute", typo))
    == "line 1: {typo} isn't allowed here. Did you mean {name}?"
}

test "a line with two faults is rejected for the first, unless only the setup shows that one" {
  expect complaint(diluting(`{"slow":0},"at":-1`)).starts_with("dilute names")
  expect complaint(`{"at":-1,"dilute":{"slow":0}}`).starts_with(`"at"`)
  expect complaint(diluting(`{"slow":4},"at":-1`)).starts_with(`"at"`)
}
