// The form for a pass or a failure.
import editing { Draft }
import time { Date }
import widgets/toasts
import ../../src/assessments { ListedAssessment }
import ../../src/candidates { Profile }
import ../../src/office
import ../../src/results { ShownResult }
import ../../src/rows { ResultDetails }
import ./forms { DayField, FormButtons, FormDialog, LongField }
import ./subjects

// `assessment_id` is the one that starts out chosen, if any.
pub lazy view NewResultDialog(opened: Profile, assessment_id: Text?, on.close) {
  live reply = Server.candidates.profile(opened.id)
  live subject = subjects.follow(opened, @reply, @reply.failure, it => it)
  live candidate = @subject.latest
  live today = Server.office.date()

  <FormDialog
    title="A result for {@candidate.name}"
    gone={@subject.if_gone(@candidate.name)}
    on.close={on.close()}
  >
    if @today is some(today) {
      <NewResultForm
        candidate={@candidate}
        assessment_id={assessment_id}
        today={today}
        on.close={on.close()}
      />
    }
  </FormDialog>
}

view NewResultForm(candidate: Profile, assessment_id: Text?, today: Date, on.close) {
  var draft = Draft<ResultDetails>.blank().preset((edit new) => {
    if assessment_id is some(id) { new.assessment_id.set(id) }
    new.held_on.set(today)
  })

  <form
    id="dialog-form"
    edits={edit @draft}
    key={(candidate.id, assessment_id)}
    on.submit={
      await Server.results.record(candidate.id, form)
      toasts.show("{candidate.name}'s result is in the book.", kind: :success)
      on.close()
    }
  >
    <ResultFields details={edit @draft}/>
    <FormButtons on.cancel={on.close()}/>
  </form>
}

pub lazy view EditResultDialog(opened: ShownResult, on.close) {
  live reply = Server.results.of_candidate(opened.candidate_id)
  live subject = subjects.follow(
    opened,
    @reply,
    @reply.failure,
    listed => listed.first_where(it => it.shown.id == opened.id)?.shown,
  )
  var draft = Draft.of(@subject.latest.details)

  <FormDialog
    title="Correct your result"
    gone={@subject.if_gone("The result")}
    on.close={on.close()}
  >
    <form
      id="dialog-form"
      edits={edit @draft}
      key={opened.id}
      on.submit={
        await Server.results.update(opened.candidate_id, opened.id, form)
        on.close()
      }
    >
      <ResultFields details={edit @draft}/>
      <FormButtons on.cancel={on.close()}/>
    </form>
  </FormDialog>
}

view ResultFields(edit details: Draft<ResultDetails>) {
  live catalog = Server.assessments.list()

  if @catalog is some(catalog) {
    <AssessmentSelect catalog={catalog} chosen={edit @details.assessment_id}/>
  }
  <fieldset class="outcomes">
    <legend>"Outcome"</legend>
    <label>
      <input type="radio" name="outcome" value="passed" checked={edit @details.outcome} required/>
      "Pass"
    </label>
    <label>
      <input type="radio" name="outcome" value="failed" checked={edit @details.outcome} required/>
      "Fail"
    </label>
  </fieldset>
  <DayField label="Day it was held" value={edit @details.held_on}/>
  <LongField label="Notes for the team" value={edit @details.notes}/>
}

view AssessmentSelect(catalog: [ListedAssessment], edit chosen: Draft<Text>) {
  <div>
    <label>
      "Assessment"
      <select value={edit @chosen} required>
        <option value="">"Choose one…"</option>
        for assessment in catalog {
          <option value={assessment.id}>{assessment.details.name}</option>
        }
      </select>
    </label>
    if catalog.first_where(assessment => assessment.id == @chosen.text()) is some(assessment) {
      <small class="muted notes">{assessment.details.description}</small>
    }
  </div>
}
