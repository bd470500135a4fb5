// The form for a candidate.
import editing { Draft }
import router
import ../../src/candidates { PrivateFile }
import ./forms { Field, FormButtons, FormDialog, GoneAlert, LongField }

// Edits `saved`, or adds a candidate if that's none.
pub view CandidateDialog(saved: read PrivateFile?, is_gone: Bool = false, on.close) {
  var draft = Draft.of(copy saved?.details)

  <FormDialog
    title={if saved is none { "Add a candidate" } else { "Edit the candidate" }}
    on.close={on.close()}
  >
    if is_gone { <GoneAlert subject="The candidate"/> }
    <form
      id="dialog-form"
      edits={edit @draft}
      key={saved?.id}
      on.submit={
        if saved is some(file) {
          await Server.candidates.update(file.id, form)
          on.close()
        } else {
          id = await Server.candidates.add(form)
          router.push("/candidates/{id}")
        }
      }
    >
      <Field label="Full name" value={edit @draft.name} required autofocus autocomplete="off"/>
      <Field
        label="Headline"
        value={edit @draft.headline}
        placeholder="Backend engineer, six years of Go"
      />
      <p class="muted">"Interviewers don't see the rest."</p>
      <div class="field-pair">
        <Field label="Email" type="email" value={edit @draft.email} autocomplete="off"/>
        <Field label="Phone" type="tel" value={edit @draft.phone} autocomplete="off"/>
      </div>
      <LongField label="Private notes" value={edit @draft.notes}/>
      <FormButtons on.cancel={on.close()}/>
    </form>
  </FormDialog>
}
