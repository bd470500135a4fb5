// The form for an offer.
import editing { Draft }
import time { Date }
import ../../src/candidates { Profile }
import ../../src/offers { ShownOffer }
import ../../src/office
import ../../src/openings { ShownOpening }
import ../../src/rows { OfferDetails, OfferStatus }
import ./forms { DayField, Field, FormButtons, FormDialog, LongField }
import ./subjects
import ./wording

// `opening_id` is the one that starts out chosen, if any.
pub lazy view NewOfferDialog(opened: Profile, opening_id: Text?, on.close) {
  live reply = Server.candidates.profile(opened.id)
  live subject = subjects.follow(opened, @reply, @reply.failure, it => it)
  live candidate = @subject.latest
  live today = Server.office.date()
  live listed = Server.openings.list()

  <FormDialog
    title="An offer to {@candidate.name}"
    gone={@subject.if_gone(@candidate.name)}
    on.close={on.close()}
  >
    if @today is some(today) and @listed is some(listed) {
      <NewOfferForm
        candidate_id={opened.id}
        opening_id={opening_id}
        listed={listed}
        today={today}
        on.close={on.close()}
      />
    }
  </FormDialog>
}

view NewOfferForm(
  candidate_id: Str,
  opening_id: Text?,
  listed: [ShownOpening],
  today: Date,
  on.close,
) {
  var draft = Draft<OfferDetails>.blank().preset((edit new) => new.made_on.set(today))

  <form
    id="dialog-form"
    edits={edit @draft}
    key={(candidate_id, opening_id)}
    on.submit={
      await Server.offers.record(candidate_id, form)
      on.close()
    }
  >
    <div>
      <label>
        "Opening"
        <select name="opening_id" value={opening_id else ""} required>
          <option value="">"Choose one…"</option>
          for opening in listed {
            <option value={opening.id}>
              "{opening.details.title}{if opening.is_open { "" } else { " (closed)" }}"
            </option>
          }
        </select>
      </label>
    </div>
    <OfferFields details={edit @draft}/>
    <FormButtons on.cancel={on.close()}/>
  </form>
}

pub lazy view EditOfferDialog(opened: ShownOffer, on.close) {
  live reply = Server.offers.list()
  live subject = subjects.follow(opened, @reply, @reply.failure, listed => {
    listed.first_where(
      it => it.candidate_id == opened.candidate_id and it.opening_id == opened.opening_id
    )
  })

  var draft = Draft.of(@subject.latest.details)

  <FormDialog
    title="{@subject.latest.candidate}'s offer for {@subject.latest.opening}"
    gone={@subject.if_gone("The offer")}
    on.close={on.close()}
  >
    <form
      id="dialog-form"
      edits={edit @draft}
      key={(opened.candidate_id, opened.opening_id)}
      on.submit={
        await Server.offers.update(opened.candidate_id, opened.opening_id, form)
        on.close()
      }
    >
      <OfferFields details={edit @draft}/>
      <FormButtons on.cancel={on.close()}/>
    </form>
  </FormDialog>
}

view OfferFields(edit details: Draft<OfferDetails>) {
  <div class="field-pair">
    <DayField label="Day it was made" value={edit @details.made_on}/>
    <Field label="Monthly salary (R$)" inputmode="numeric" value={edit @details.monthly_salary}/>
  </div>
  <label>
    "Where it stands"
    <select value={edit @details.status}>
      for status in OfferStatus.all {
        <option value={status.name}>{wording.offer_status(status)}</option>
      }
    </select>
  </label>
  <LongField label="Terms, or their reasons" value={edit @details.notes}/>
}
