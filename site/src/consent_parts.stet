// A candidate's answer about further contact.
import calls { Seen }
import locale
import widgets/dialog
import ../../src/consent { ShownAnswer }
import ../../src/rows { Consent }

pub table consent_label(said: Consent) -> Str {
  :agreed   => "Agreed"
  :unasked  => "Not asked"
  :declined => "Declined"
}

table consequence(said: Consent, is_hired: Bool) -> Str {
  :declined | _     => "They're never suggested."
  _         | true  => "They were hired, so they aren't suggested."
  :agreed   | false => "They can be suggested."
  :unasked  | false => "They can be suggested, with a reminder to ask first."
}

pub view ConsentStatus(said: Consent) {
  <span class="status" class.success={said is :agreed} class.danger={said is :declined}>
    {consent_label(said)}
  </span>
}

pub view ConsentButtons(name: Str, answer: ShownAnswer, is_hired: Bool) {
  live decision = calls.deciding_on(answer)

  // Even the answer that's showing is sent, since another may be on its way to replace it.
  fn note(said: Consent) {
    if said is :declined {
      // allow(unchecked-edit): a refusal is saved whatever has changed.
      return await Server.consent.note(Seen.of(answer), said)
    }

    // The server turns this away if it has a refusal that the screen didn't show.
    if answer.consent is not :declined or await confirm_replacing(said) {
      await Server.consent.note(@decision.seen, said)
    }
  }

  fn confirm_replacing(said: Consent) -> Bool {
    noted = if answer.noted_on is some(day) { "It was noted on {locale.date(day)}. " } else { "" }
    await dialog.confirm(
      "Replace {name}'s refusal with “{consent_label(said)}”?",
      detail: "{noted}{consequence(said, is_hired)}",
      accept: "Replace it",
      is_destructive: true,
    )
  }

  <div class="stack consent">
    <strong>"May we contact them again?"</strong>
    <div class="segmented" role="group" aria-label="Their answer">
      for said in Consent.all {
        <button aria-pressed={said == answer.consent} on.click={await note(said)}>
          {consent_label(said)}
        </button>
      }
    </div>
    <small class="muted">
      if answer.address_declined_before { "This address declined before. " }
      if answer.noted_on is some(day) { "Noted {locale.date(day)}. " }
      {consequence(answer.consent, is_hired)}
    </small>
  </div>
}
