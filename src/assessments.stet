// The assessments that openings choose from. Openings share them, which is why a result can carry
// over from one opening to the next.
import calls { Edit, Seen }
import unicode
import extra/text_order
import server/backend { Tx, User }
import ./access
import ./rows { Assessment, AssessmentDetails }
import ./state { ImportKey, State }

pub data ListedAssessment { key id: Text, details: AssessmentDetails }

export query list(_: User, db: State) -> List<ListedAssessment> {
  var listed = db.assessments.all()
    .map(row => ListedAssessment { id: row.key(), details: row.value().details })
  text_order.sort_by(edit listed, assessment => assessment.details.name)
  listed
}

export mutation add(user: User, edit db: State, edit tx: Tx, details: AssessmentDetails) -> Text {
  access.check_recruiter(user)
  id = tx.new_id()
  check_name_is_free(db, id, details.name)
  db.assessments.insert(id, Assessment { details })
  id
}

export mutation update(
  user: User,
  edit db: State,
  id: Text,
  change: Edit<AssessmentDetails>,
) -> AssessmentDetails {
  access.check_recruiter(user)
  details = change.over(access.assessment(db, id).details)
  check_name_is_free(db, id, details.name)
  db.assessments.put(id, Assessment { details })
  details
}

export mutation delete(user: User, edit db: State, seen: Seen<ListedAssessment>) {
  access.check_recruiter(user)
  id = seen.value.id
  seen.check_unchanged(ListedAssessment { id, details: access.assessment(db, id).details })
  if db.opening_that_needs(id) is some(opening) {
    fail calls.invalid("The opening “{opening.details.title}” needs this assessment.")
  }

  if db.has_results_for(id) {
    fail calls.invalid("This assessment has results, so it has to stay.")
  }

  for key in db.imported_results.all_with_key(it => it.assessment, id).keys() {
    invariant every other: ImportKey {
      (_, assessment_id, _, _) = other
      assessment_id == id
        or identical(db.imported_results.row(other), (old db.imported_results).row(other))
    }

    db.imported_results.remove(key)
  }

  db.assessments.remove(id)
}

// Two assessments with one name would split its results between them.
fn check_name_is_free(db: State, id: Str, name: Str) {
  wanted = unicode.name_key(name)
  for row in db.assessments.all() {
    if row.key() != id and unicode.name_key(row.value().details.name) == wanted {
      fail calls.invalid("There's already an assessment with that name.", field: "name")
    }
  }
}
