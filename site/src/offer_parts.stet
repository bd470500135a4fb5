// The ways that an offer is shown.
import calls
import icons { Icon }
import locale
import widgets/dialog
import ../../src/offers { ShownOffer }
import ../../src/rows { OfferStatus }
import ./open_form
import ./parts { IconButton }
import ./wording

pub view OfferBadge(status: OfferStatus) {
  <span class="badge" class.warning={status is :pending} class.success={status is :accepted}>
    {wording.offer_status(status)}
  </span>
}

// A line for each offer, to go under a candidate's progress.
pub view OfferMentions(made: [ShownOffer]) {
  for offer in made key offer.opening_id {
    <div class="offer-mention">
      <Icon name={icons.handshake}/>
      <span>"Offered {offer.opening} on {locale.date(offer.details.made_on)}"</span>
      <OfferBadge status={offer.details.status}/>
      if offer.details.status is :pending { <OfferButtons offer={offer}/> }
    </div>
  }
}

pub view OfferList(made: [ShownOffer]) {
  if made.is_empty() { <p class="muted">"They haven't had an offer."</p> }
  <ul class="list offers">
    for offer in made key offer.opening_id {
      <li>
        <div>
          <strong>{offer.opening}</strong>
          <small>
            {locale.date(offer.details.made_on)}
            if offer.details.monthly_salary is some(salary) { " · {wording.reais(salary)} a month" }
          </small>
          <p class="notes">{offer.details.notes}</p>
        </div>
        <OfferBadge status={offer.details.status}/>
        <OfferButtons offer={offer}/>
      </li>
    }
  </ul>
}

pub view OfferButtons(offer: ShownOffer) {
  live decision = calls.deciding_on(offer)
  live subject = "{offer.candidate}'s offer for {offer.opening}"

  <IconButton verb="Edit" subject={@subject} on.click={open_form.show(:offer(offer))}>
    <Icon name={icons.pencil}/>
  </IconButton>
  <IconButton
    verb="Delete"
    subject={@subject}
    on.click={
      if await dialog.confirm("Delete {@subject}?", accept: "Delete", is_destructive: true) {
        await Server.offers.delete(@decision.seen)
      }
    }
  >
    <Icon name={icons.trash}/>
  </IconButton>
}
