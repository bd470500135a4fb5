// The recruiter's list of accounts. For anyone else the query is refused.
import avatar { Avatar }
import icons { Icon }
import widgets/dialog
import widgets/toasts
import ../../src/people { Colleague }
import ./forms { Field, FormButtons, FormDialog }
import ./layout { Shell }
import ./parts { ScreenHeader }

view PeopleScreen() at "/people" in Shell {
  live everyone = await Server.people.list()
  var is_inviting = false

  <ScreenHeader
    title="Team"
    about="Interviewers record results. They never see contact details, offers or suggestions."
  >
    <button class="primary" on.click={@is_inviting = true}>
      <Icon name={icons.plus}/>"Invite an interviewer"
    </button>
  </ScreenHeader>
  <ul class="list">
    for person in @everyone { <ColleagueRow person={person}/> }
  </ul>
  if @is_inviting { <InvitationDialog on.close={@is_inviting = false}/> }
}

view InvitationDialog(on.close) {
  <FormDialog title="Send an invitation" on.close={on.close()}>
    <form
      id="dialog-form"
      on.submit={
        await Server.people.invite(form)
        toasts.show("The invitation is on its way.", kind: :success)
        on.close()
      }
    >
      <Field label="Their name" name="name" required autocomplete="off"/>
      <Field label="Their email" name="email" type="email" required autocomplete="off"/>
      <input type="hidden" name="role" value="interviewer"/>
      <FormButtons submit="Invite" on.cancel={on.close()}/>
    </form>
  </FormDialog>
}

view ColleagueRow(person: Colleague) {
  <li tabindex="-1">
    <Avatar name={person.name}/>
    <div><strong>{person.name}</strong><small>"{person.email} · {person.role.name}"</small></div>
    if person.is_invited { <span class="badge">"Invited"</span> }
    if person.is_disabled { <span class="badge danger">"Disabled"</span> }
    if person.may_change { <ColleagueButtons person={person}/> }
  </li>
}

view ColleagueButtons(person: Colleague) {
  fn switch_role() {
    if person.role is :recruiter { return await Server.people.set_role(person.id, :interviewer) }
    detail = "They'll see every offer and contact detail, and will be able to disable your account."
    if await dialog.confirm(
      "Make {person.name} a recruiter?",
      detail: detail,
      accept: "Hand over",
    ) {
      await Server.people.set_role(person.id, :recruiter)
    }
  }

  other_role = if person.role is :recruiter { "interviewer" } else { "recruiter" }

  <button
    class="ghost small"
    aria-label="Make {person.email} {other_role}"
    on.click={await switch_role()}
  >
    "Make {other_role}"
  </button>

  verb = if person.is_disabled { "Enable" } else { "Disable" }

  <button
    class="ghost small"
    aria-label="{verb} {person.email}"
    on.click={await Server.people.set_disabled(person.id, not person.is_disabled)}
  >
    {verb}
  </button>
  if person.is_invited {
    <button
      class="ghost small"
      aria-label="Delete {person.email}"
      on.click={await Server.people.withdraw(person.id)}
    >
      "Delete"
    </button>
  }
}
