fn complaint(line: Str) -> Text {
  _ = Request.parse(line) catch e { return "{e}" }
  "accepted"
}

test "a rush names a tube, and may have a time" {
  expect Request.parse(`{"rush":"T7"}`) == :rush(Rush { tube: "T7", at: 0 })
  expect Request.parse(`{"at":40,"rush":"T7"}`) == :rush(Rush { tube: "T7", at: 40 })
}

// The JSON reader gives an unknown name by its column.
test "a bad line's reason points to the field that's wrong, in a rush or in a tube" {
  (line, field) = each(
    (`{"rush":7}`, `"rush"`),
    (`{"rush":null}`, `"rush"`),
    (`{"rush":"T7","at":-1}`, `"at"`),
    (`{"rush":"T7","urgent":true}`, "column 14"),
    (`{"id":"A","volume_ul":100,"tests":{"a":1},"rush":"A"}`, "column 43"),
    (`{"at":40}`, `"id"`),
  )
  expect complaint(line).contains(field)
}
