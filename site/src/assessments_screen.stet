// The list of assessments, which the recruiter keeps.
import calls
import icons { Icon }
import widgets/dialog
import ../../src/assessments { ListedAssessment }
import ./age_limit_card { AgeLimitCard }
import ./assessment_form { NewAssessmentDialog }
import ./layout { Shell }
import ./open_form
import ./parts { IconButton, ScreenHeader }
import ./wording
import ../../src/account
import ../../src/age_limit

view AssessmentsScreen() at "/assessments" in Shell {
  live is_recruiter = await Server.account.is_recruiter()
  live listed = await Server.assessments.list()
  live limit = await Server.age_limit.in_force()
  var is_adding = false

  <ScreenHeader
    title="Assessments"
    about="Openings share these, so a pass for one opening counts for the next."
  >
    if @is_recruiter {
      <button class="primary" on.click={@is_adding = true}>
        <Icon name={icons.plus}/>"New assessment"
      </button>
    }
  </ScreenHeader>
  <AgeLimitCard limit={@limit} may_change={@is_recruiter}/>
  if @listed.is_empty() {
    <p class="empty">
      "No assessments yet. Each is one step of hiring, such as a screening call or a coding exercise."
    </p>
  }
  <ul class="list assessments">
    for assessment in @listed {
      <AssessmentRow assessment={assessment} may_change={@is_recruiter}/>
    }
  </ul>
  if @is_adding {
    <NewAssessmentDialog on.close={@is_adding = false}/>
  }
}

view AssessmentRow(assessment: ListedAssessment, may_change: Bool) {
  live details = assessment.details
  live decision = calls.deciding_on(assessment)

  <li>
    <div><strong>{@details.name}</strong><small class="notes">{@details.description}</small></div>
    <span class="muted">{wording.length(@details.minutes)}</span>
    if may_change {
      <IconButton
        verb="Edit"
        subject={@details.name}
        on.click={open_form.show(:assessment(assessment))}
      >
        <Icon name={icons.pencil}/>
      </IconButton>
      <IconButton
        verb="Delete"
        subject={@details.name}
        on.click={
          if await dialog.confirm(
            "Delete {@details.name}?",
            accept: "Delete",
            is_destructive: true,
          ) {
            await Server.assessments.delete(@decision.seen)
          }
        }
      >
        <Icon name={icons.trash}/>
      </IconButton>
    }
  </li>
}
