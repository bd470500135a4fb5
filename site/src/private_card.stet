// What only the recruiter knows about a candidate.
import calls
import icons { Icon }
import router
import widgets/dialog
import ../../src/candidates { PrivateFile }
import ../../src/rows { Consent }
import ./consent_parts { ConsentButtons }
import ./open_form

const what_goes = "Their results, offers and answer about further contact go too."
const what_stays = "Their results and offers go too. They declined further contact, so the book remembers each email address that they've had since, in a form that can be matched but not read back, and nothing else about them."

table what_erasing_does(said: Consent, has_address: Bool) -> Text {
  :declined | true  => what_stays
  :declined | false => "{what_stays} They have none now, so they may not be recognized if they're added again."
  _         | _     => what_goes
}

pub view PrivateCard(file: PrivateFile) {
  live details = file.details
  live decision = calls.deciding_on(file)

  fn erase() {
    effect = what_erasing_does(file.answer.consent, has_address: @details.email is not none)
    if await dialog.confirm(
      "Erase {@details.name} from the book?",
      detail: "{effect} This can't be undone.",
      accept: "Erase",
      is_destructive: true,
    ) {
      await Server.candidates.erase(@decision.seen)
      router.replace("/candidates")
    }
  }

  <aside class="card stack private-card">
    <p class="eyebrow"><Icon name={icons.lock}/>"Hidden from interviewers"</p>
    <ConsentButtons
      name={@details.name}
      answer={file.answer}
      is_hired={file.offers.any(offer => offer.details.status is :accepted)}
    />
    <dl>
      <dt>"Email"</dt>
      <dd>
        if @details.email is some(address) {
          <a href="mailto:{address.text()}">"{address}"</a>
        } else {
          "None"
        }
      </dd>
      <dt>"Phone"</dt>
      <dd>
        if @details.phone.is_blank() { "None" } else { {@details.phone} }
      </dd>
      if not @details.notes.is_blank() {
        <dt>"Notes"</dt>
        <dd class="notes">{@details.notes}</dd>
      }
    </dl>
    <div class="row">
      <button class="small" on.click={open_form.show(:candidate(file))}>"Edit details"</button>
      <button class="small ghost end" on.click={await erase()}>"Erase…"</button>
    </div>
  </aside>
}
