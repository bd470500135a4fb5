// The form for a candidate.
import editing { Draft }
import router
import ../../src/candidates { PrivateFile }
import ./forms { Field, FormButtons, FormDialog, LongField }
import ./subjects

pub view NewCandidateDialog(on.close) {
  <FormDialog title="Add a candidate" on.close={on.close()}>
    <CandidateForm saved={none} on.close={on.close()}/>
  </FormDialog>
}

pub lazy view EditCandidateDialog(opened: PrivateFile, on.close) {
  live reply = Server.candidates.private_file(opened.id)

  // A recruiter who has just been demoted is sent none, though the candidate is still there.
  live subject = subjects.follow(opened, @reply, @reply.failure, it => it else opened)

  <FormDialog
    title="Edit the candidate"
    gone={@subject.if_gone("The candidate")}
    on.close={on.close()}
  >
    <CandidateForm saved={@subject.latest} on.close={on.close()}/>
  </FormDialog>
}

// Edits `saved`, or adds a candidate if that's none.
view CandidateForm(saved: read PrivateFile?, on.close) {
  var draft = Draft.of(copy saved?.details)

  <form
    id="dialog-form"
    edits={edit @draft}
    key={saved?.id}
    on.submit={
      if saved is some(file) {
        await Server.candidates.update(file.id, form)
        on.close()
      } else {
        id = await Server.candidates.add(form)
        router.push("/candidates/{id}")
      }
    }
  >
    <Field label="Full name" value={edit @draft.name} required autofocus autocomplete="off"/>
    <Field
      label="Headline"
      value={edit @draft.headline}
      placeholder="Backend engineer, six years of Go"
    />
    <p class="muted">"Interviewers don't see the rest."</p>
    <div class="field-pair">
      <Field label="Email" type="email" value={edit @draft.email} autocomplete="off"/>
      <Field label="Phone" type="tel" value={edit @draft.phone} autocomplete="off"/>
    </div>
    <LongField label="Private notes" value={edit @draft.notes}/>
    <FormButtons on.cancel={on.close()}/>
  </form>
}
