// What a change did to the tables, for `State.rules` to judge.
part of state

fn is_same_book(before: State, after: State) -> Bool {
  // A new table won't compile until it's listed here. Names and results have rules of their own.
  State {
    names: _,
    results: _,
    age_limit,
    applications,
    offers,
    assessments,
    openings,
    candidates,
    contacts,
    answers,
  } = after

  age_limit == before.age_limit
    and assessments.all_changes(before.assessments, (_, _, _) => false)
    and openings.all_changes(before.openings, (_, _, _) => false)
    and candidates.all_changes(before.candidates, (_, _, _) => false)
    and contacts.all_changes(before.contacts, (_, _, _) => false)
    and answers.all_changes(before.answers, (_, _, _) => false)
    and applications.all_changes(before.applications, (_, _, _) => false)
    and offers.all_changes(before.offers, (_, _, _) => false)
}

fn writes_only_own_results(before: State, after: State, user_id: Str) -> Bool {
  after.results.all_changes(before.results, (_, previous, current) => {
    saved = current else return true
    saved.author_id == user_id and (previous is none or previous?.author_id == user_id)
  })
}

fn deletes_only_own_results(before: State, after: State, user_id: Str) -> Bool {
  after.results.all_changes(before.results, (_, previous, current) => {
    current is not none or previous?.author_id == user_id
  })
}

fn postdates_no_result(before: State, after: State, now: Moment) -> Bool {
  after.results.all_new_values(
    before.results,
    saved => saved.details.held_on,
    held_on => held_on <= office.today(now),
  )
}
