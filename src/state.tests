// These tests break each rule on purpose. The mutations never do, so nothing else would notice if a
// rule were weakened.

fn sample() -> State {
  var book = State {}
  book.assessments.insert("coding", Assessment {
    details: rows.AssessmentDetails { name: "Coding" },
  })

  book
}

// Returns the name of the rule that stops `user_id` from making this edit. Rita is the recruiter.
fn broken_rule(user_id: Str, make_edit: fn(edit State)) -> Text? {
  role: Role = if user_id == "rita" { :recruiter } else { :interviewer }
  before = sample()
  var after = copy before, tx = saved_state.fake_tx(user_id, Moment.epoch(), role.rank)
  make_edit(edit after)
  saved_state.run_rules(before, after, edit tx)
  tx.broken_rule.map(rule => "{rule.text()}")
}

fn expect_only_recruiter(make_edit: fn(edit State)) {
  expect broken_rule("rita", make_edit) is none
  expect broken_rule("ivo", make_edit) == "only the recruiter keeps the book"
}

test "only the recruiter keeps the book" {
  expect_only_recruiter(book => book.assessments.put("coding", Assessment {
    details: rows.AssessmentDetails { name: "Pairing" },
  }))
}

test "only the recruiter names someone else" {
  expect broken_rule(each("rita", "bia"), book => book.names.put("bia", "Bia")) is none
  expect broken_rule("ivo", book => book.names.put("bia", "Bia"))
    == "only the recruiter names someone else"
}
