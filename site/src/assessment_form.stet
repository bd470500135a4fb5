// The form for an assessment.
import editing { Draft }
import ../../src/assessments { ListedAssessment }
import ./forms { Field, FormButtons, FormDialog, LongField }
import ./subjects

pub view NewAssessmentDialog(on.close) {
  <FormDialog title="Add an assessment" on.close={on.close()}>
    <AssessmentForm saved={none} on.close={on.close()}/>
  </FormDialog>
}

pub lazy view EditAssessmentDialog(opened: ListedAssessment, on.close) {
  live reply = Server.assessments.list()
  live subject = subjects.follow(
    opened,
    @reply,
    @reply.failure,
    listed => listed.first_where(it => it.id == opened.id),
  )

  <FormDialog
    title="Edit the assessment"
    gone={@subject.if_gone("The assessment")}
    on.close={on.close()}
  >
    <AssessmentForm saved={@subject.latest} on.close={on.close()}/>
  </FormDialog>
}

// Edits `saved`, or adds an assessment if that's none.
view AssessmentForm(saved: ListedAssessment?, on.close) {
  var draft = Draft.of(saved?.details)

  <form
    id="dialog-form"
    edits={edit @draft}
    key={saved?.id}
    on.submit={
      if saved is some(assessment) {
        await Server.assessments.update(assessment.id, form)
      } else {
        _ = await Server.assessments.add(form)
      }

      on.close()
    }
  >
    <Field label="Name" value={edit @draft.name} required autofocus/>
    <Field label="Minutes it takes" inputmode="numeric" value={edit @draft.minutes} required/>
    <LongField label="What it takes to pass" value={edit @draft.description}/>
    <FormButtons on.cancel={on.close()}/>
  </form>
}
