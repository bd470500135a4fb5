// Every offer, for the recruiter. For anyone else the query is refused.
import fields
import locale
import time { Date }
import extra/data_table { DataTable, FilterOption }
import ../../src/offers { ShownOffer }
import ../../src/rows { OfferStatus }
import ./layout { Shell }
import ./offer_parts { OfferBadge, OfferButtons }
import ./parts { ScreenHeader, Who }
import ./wording

// `position` is the offer's place in the server's list.
data OfferRow {
  id: Text,
  position: Int,
  candidate: Text,
  opening: Text,
  made_on: Date,
  salary: Int?,
  status: OfferStatus,
}

OfferRow is fields.Fields

fn row_of(position: Int, offer: ShownOffer) -> OfferRow {
  OfferRow {
    id: "{offer.candidate_id}/{offer.opening_id}",
    position,
    candidate: offer.candidate,
    opening: offer.opening,
    made_on: offer.details.made_on,
    salary: offer.details.monthly_salary,
    status: offer.details.status,
  }
}

view OffersScreen() at "/offers" in Shell {
  live made = await Server.offers.list()
  live rows = List.filled_by(@made.size, i => row_of(i, @made[i]))
  live statuses =
    OfferStatus.all.map(it => FilterOption { value: it.name, label: wording.offer_status(it) })
  live columns = [
    data_table.column("candidate", "Candidate", cell_class: "wrap", also_shows: ["opening"]),
    data_table.column("made_on", "Made on"),
    data_table.column("status", "Status", options: @statuses),
    data_table.column("salary", "Monthly salary"),
    data_table.actions_column("Change", width: 96),
  ]
  live table = data_table.table(@rows, row => row.id, @columns, default_sort: "-made_on")

  <ScreenHeader
    title="Offers"
    about="Someone who accepts is no longer suggested. Someone who turns you down still is."
  />
  <DataTable
    table={@table}
    label="All offers"
    empty="No offers yet. Record one on a candidate's page."
  >
    view cell(row, field) {
      if @made.get(row.position) is some(offer) { <OfferCell offer={offer} field={field}/> }
    }
  </DataTable>
}

view OfferCell(offer: ShownOffer, field: Str) {
  match field {
    "candidate" => <Who id={offer.candidate_id} name={offer.candidate} about={offer.opening}/>
    "made_on" => "{locale.date(offer.details.made_on)}"
    "status" => <OfferBadge status={offer.details.status}/>
    "salary" => "{offer.details.monthly_salary.map(it => wording.reais(it)) else ""}"
    else => <OfferButtons offer={offer}/>
  }
}
