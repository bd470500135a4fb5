// What only the recruiter knows about a candidate.
import calls
import icons { Icon }
import router
import widgets/dialog
import ../../src/candidates { PrivateFile }
import ./candidate_form { CandidateDialog }
import ./consent_parts { ConsentButtons }

fn what_erasing_does(file: PrivateFile) -> Str {
  if file.answer.consent is not :declined {
    return "Their results, offers and answer about further contact go too."
  }

  if file.details.email is none {
    return "Their results and offers go too. They declined further contact, but have no email address by which to recognize them if they're added again."
  }

  "Their results and offers go too. They declined further contact, so the book remembers their email address, in a form that can be matched but not read back, and nothing else about them."
}

pub view PrivateCard(file: PrivateFile) {
  live details = file.details
  live decision = calls.deciding_on(file)
  var is_editing = false

  fn erase() {
    if await dialog.confirm(
      "Erase {@details.name} from the book?",
      detail: "{what_erasing_does(file)} This can't be undone.",
      accept: "Erase",
      is_destructive: true,
    ) {
      await Server.candidates.erase(@decision.seen)
      router.replace("/candidates")
    }
  }

  <aside class="card stack private-card">
    <p class="eyebrow"><Icon name={icons.lock}/>"Hidden from interviewers"</p>
    <ConsentButtons
      answer={file.answer}
      is_hired={file.offers.any(offer => offer.details.status is :accepted)}
    />
    <dl>
      <dt>"Email"</dt>
      <dd>
        if @details.email is some(address) {
          <a href="mailto:{address.text()}">"{address}"</a>
        } else {
          "None"
        }
      </dd>
      <dt>"Phone"</dt>
      <dd>
        if @details.phone.is_blank() { "None" } else { {@details.phone} }
      </dd>
      if not @details.notes.is_blank() {
        <dt>"Notes"</dt>
        <dd class="notes">{@details.notes}</dd>
      }
    </dl>
    <div class="row">
      <button class="small" on.click={@is_editing = true}>"Edit details"</button>
      <button class="small ghost end" on.click={await erase()}>"Erase…"</button>
    </div>
    if @is_editing {
      <CandidateDialog saved={file} on.close={@is_editing = false}/>
    }
  </aside>
}
