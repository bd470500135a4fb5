// The form for an assessment.
import editing { Draft }
import ../../src/assessments { ListedAssessment }
import ./forms { Field, FormButtons, FormDialog, GoneAlert, LongField }

// Edits `saved`, or adds an assessment if that's none.
pub view AssessmentDialog(saved: ListedAssessment?, is_gone: Bool = false, on.close) {
  var draft = Draft.of(saved?.details)

  <FormDialog
    title={if saved is none { "Add an assessment" } else { "Edit the assessment" }}
    on.close={on.close()}
  >
    if is_gone { <GoneAlert subject="The assessment"/> }
    <form
      id="dialog-form"
      edits={edit @draft}
      key={saved?.id}
      on.submit={
        if saved is some(assessment) {
          await Server.assessments.update(assessment.id, form)
        } else {
          _ = await Server.assessments.add(form)
        }

        on.close()
      }
    >
      <Field label="Name" value={edit @draft.name} required autofocus/>
      <Field label="Minutes it takes" inputmode="numeric" value={edit @draft.minutes} required/>
      <LongField label="What it takes to pass" value={edit @draft.description}/>
      <FormButtons on.cancel={on.close()}/>
    </form>
  </FormDialog>
}
