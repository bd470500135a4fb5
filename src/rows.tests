import json { Json }

// What a form says of a text that's one character over `limit`.
fn refusal<T: Json + Owned>(limit: Size) -> Text {
  _ = json.decode<T>(json.encode("a".repeat(limit + 1))) catch e { return e.reason }
  "It was accepted."
}

test "the message for a text that's too long gives its limit" {
  expect refusal<Name>(max_name).contains(" {max_name.with_commas()} characters")
  expect refusal<Line>(max_line).contains(" {max_line.with_commas()} characters")
  expect refusal<Notes>(max_notes).contains(" {max_notes.with_commas()} characters")
}
