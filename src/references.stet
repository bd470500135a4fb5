// Which rows refer to which. `State.invariants` uses these to keep every reference whole.
part of state

fn has_what_rows_name(before: State, after: State) -> Bool {
  State {
    assessments,
    openings,
    candidates,
    results,
    imported_results,
    contacts,
    answers,
    applications,
    offers,
    former_addresses,
    ..,
  } = after

  results.all_changes(before.results, ((candidate_id, _), _, current) => {
    saved = current else return true
    candidates.has(candidate_id) and assessments.has(saved.details.assessment_id)
  })
    and imported_results.all_changes(
      before.imported_results,
      ((candidate_id, assessment_id, _, _), _, row) => {
        row is none or (candidates.has(candidate_id) and assessments.has(assessment_id))
      },
    )
    and contacts.all_changes(before.contacts, (id, _, row) => row is none or candidates.has(id))
    and answers.all_changes(before.answers, (id, _, row) => row is none or candidates.has(id))
    and former_addresses.all_changes(
      before.former_addresses,
      (key, _, row) => row is none or candidates.has(key.0),
    )
    and applications.all_changes(
      before.applications,
      (key, _, row) => row is none or (candidates.has(key.0) and openings.has(key.1)),
    )
    and offers.all_changes(
      before.offers,
      (key, _, row) => row is none or (candidates.has(key.0) and openings.has(key.1)),
    )
    and openings.all_new_values(
      before.openings,
      opening => opening.details.assessment_ids,
      ids => ids.all(id => assessments.has(id)),
    )
}

fn removes_only_unused(before: State, after: State) -> Bool {
  keeps_assessments = after.assessments.all_changes(before.assessments, (id, _, kept) => {
    kept is not none
      or (after.opening_that_needs(id) is none
        and not after.has_results_for(id)
        and after.imported_results.count_by(it => it.assessment, id) == 0)
  })

  keeps_openings = after.openings.all_changes(before.openings, (id, _, kept) => {
    kept is not none or not after.has_had_anyone_in(id)
  })

  keeps_candidates = after.candidates.all_changes(before.candidates, (id, _, kept) => {
    kept is not none or not after.has_anything_about(id)
  })

  keeps_assessments and keeps_openings and keeps_candidates
}

pub fn State.opening_that_needs(self, assessment_id: Str) -> Opening? {
  @openings.all().values().first_where(opening => opening.details.assessment_ids.has(assessment_id))
}

pub fn State.has_results_for(self, assessment_id: Str) -> Bool {
  @results.count_by(it => it.assessment, assessment_id) > 0
}

pub fn State.has_had_anyone_in(self, opening_id: Str) -> Bool {
  (@applications.all().keys() + @offers.all().keys()).any(key => key.1 == opening_id)
}

fn State.has_anything_about(self, candidate_id: Str) -> Bool {
  @contacts.has(candidate_id)
    or @answers.has(candidate_id)
    or @results.count_under(candidate_id) > 0
    or @imported_results.count_under(candidate_id) > 0
    or @applications.count_under(candidate_id) > 0
    or @offers.count_under(candidate_id) > 0
    or @former_addresses.count_under(candidate_id) > 0
}
