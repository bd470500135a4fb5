// The list of assessments, which the recruiter keeps.
import calls
import editing { Draft }
import icons { Icon }
import widgets/dialog
import ../../src/assessments { ListedAssessment }
import ./age_limit_card { AgeLimitCard }
import ./forms { Field, FormButtons, FormDialog, LongField }
import ./layout { Shell }
import ./parts { IconButton, ScreenHeader }
import ./wording
import ../../src/account
import ../../src/age_limit

view AssessmentsScreen() at "/assessments" in Shell {
  live is_recruiter = await Server.account.is_recruiter()
  live listed = await Server.assessments.list()
  live limit = await Server.age_limit.in_force()
  var is_adding = false

  <ScreenHeader
    title="Assessments"
    about="Openings share these, so a pass for one opening counts for the next."
  >
    if @is_recruiter {
      <button class="primary" on.click={@is_adding = true}>
        <Icon name={icons.plus}/>"New assessment"
      </button>
    }
  </ScreenHeader>
  <AgeLimitCard limit={@limit} may_change={@is_recruiter}/>
  if @listed.is_empty() {
    <p class="empty">
      "No assessments yet. Each is one step of hiring, such as a screening call or a coding exercise."
    </p>
  }
  <ul class="list assessments">
    for assessment in @listed {
      <AssessmentRow assessment={assessment} may_change={@is_recruiter}/>
    }
  </ul>
  if @is_adding {
    <AssessmentDialog saved={none} on.close={@is_adding = false}/>
  }
}

view AssessmentRow(assessment: ListedAssessment, may_change: Bool) {
  live details = assessment.details
  live decision = calls.deciding_on(assessment)
  var is_editing = false

  <li>
    <div><strong>{@details.name}</strong><small class="notes">{@details.description}</small></div>
    <span class="muted">{wording.length(@details.minutes)}</span>
    if may_change {
      <IconButton verb="Edit" subject={@details.name} on.click={@is_editing = true}>
        <Icon name={icons.pencil}/>
      </IconButton>
      <IconButton
        verb="Delete"
        subject={@details.name}
        on.click={
          if await dialog.confirm(
            "Delete {@details.name}?",
            accept: "Delete",
            is_destructive: true,
          ) {
            await Server.assessments.delete(@decision.seen)
          }
        }
      >
        <Icon name={icons.trash}/>
      </IconButton>
    }
    if @is_editing {
      <AssessmentDialog saved={assessment} on.close={@is_editing = false}/>
    }
  </li>
}

// Edits `saved`, or adds an assessment if that's none.
view AssessmentDialog(saved: ListedAssessment?, on.close) {
  var draft = Draft.of(saved?.details)

  <FormDialog
    title={if saved is none { "Add an assessment" } else { "Edit the assessment" }}
    on.close={on.close()}
  >
    <form
      id="dialog-form"
      edits={edit @draft}
      key={saved?.id}
      on.submit={
        if saved is some(assessment) {
          await Server.assessments.update(assessment.id, form)
        } else {
          _ = await Server.assessments.add(form)
        }

        on.close()
      }
    >
      <Field label="Name" value={edit @draft.name} required autofocus/>
      <Field label="Minutes it takes" inputmode="numeric" value={edit @draft.minutes} required/>
      <LongField label="What it takes to pass" value={edit @draft.description}/>
      <FormButtons on.cancel={on.close()}/>
    </form>
  </FormDialog>
}
