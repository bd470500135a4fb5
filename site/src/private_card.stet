// What only the recruiter knows about a candidate.
import icons { Icon }
import ../../src/candidates { PrivateFile }
import ./candidate_form { CandidateDialog }
import ./consent_parts { ConsentButtons }

pub view PrivateCard(file: PrivateFile) {
  live details = file.details
  var is_editing = false

  <aside class="card stack private-card">
    <p class="eyebrow"><Icon name={icons.lock}/>"Hidden from interviewers"</p>
    <ConsentButtons answer={file.answer}/>
    <dl>
      <dt>"Email"</dt>
      <dd>
        if @details.email is some(address) {
          <a href="mailto:{address.text()}">"{address}"</a>
        } else {
          "None"
        }
      </dd>
      <dt>"Phone"</dt>
      <dd>
        if @details.phone.is_blank() { "None" } else { {@details.phone} }
      </dd>
      if not @details.notes.is_blank() {
        <dt>"Notes"</dt>
        <dd class="notes">{@details.notes}</dd>
      }
    </dl>
    <div class="row">
      <button class="small" on.click={@is_editing = true}>"Edit details"</button>
    </div>
    if @is_editing {
      <CandidateDialog saved={file} on.close={@is_editing = false}/>
    }
  </aside>
}
