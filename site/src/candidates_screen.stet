// Everyone in the book, in a table to search, sort and filter.
import fields
import icons { Icon }
import locale
import time { Date }
import extra/data_table { Column, DataTable, FilterOption }
import ../../src/account
import ../../src/candidates { ListedCandidate, Profile }
import ../../src/rows { Consent }
import ./candidate_form { NewCandidateDialog }
import ./consent_parts { ConsentStatus, consent_label }
import ./layout { Shell }
import ./parts { ScreenHeader, Who }

data CandidateRow {
  id: Text,
  name: Text,
  headline: Text,
  can_skip: List<Text>,
  last_assessed: Date?,
  consent: Consent?,
  is_hired: Bool?,
}

CandidateRow is fields.Fields

fn row_of(listed: ListedCandidate) -> CandidateRow {
  ListedCandidate {
    profile: Profile { id, name, headline },
    can_skip,
    last_assessed,
    consent,
    is_hired,
  } = listed

  CandidateRow { id, name, headline, can_skip, last_assessed, consent, is_hired }
}

fn columns_for(is_recruiter: Bool) -> List<Column> {
  var columns: List<Column> = [
    data_table.column("name", "Name", cell_class: "wrap", also_shows: ["headline"]),
    data_table.column("can_skip", "Passes that count", sortable: false, cell_class: "wrap"),
    data_table.column("last_assessed", "Last assessed"),
  ]

  if is_recruiter {
    options = Consent.all.map(said => FilterOption { value: said.name, label: consent_label(said) })
    columns.push(data_table.column("consent", "Further contact", options: options))
  }

  columns
}

view CandidatesScreen() at "/candidates" in Shell {
  live is_recruiter = await Server.account.is_recruiter()
  live listed = await Server.candidates.list()
  live rows = @listed.map(row_of)
  live columns = columns_for(@is_recruiter)
  live table = data_table.table(@rows, row => row.id, @columns, default_sort: "name")
  var is_adding = false

  <ScreenHeader
    title="Candidates"
    about="Everyone in the book, from this search and every earlier one."
  >
    if @is_recruiter {
      <a class="button" href="/candidates/import"><Icon name={icons.upload}/>"Import"</a>
      <button class="primary" on.click={@is_adding = true}>
        <Icon name={icons.plus}/>"New candidate"
      </button>
    }
  </ScreenHeader>
  <DataTable table={@table} label="All candidates" empty="Nobody is in the book yet.">
    view cell(row, field) {
      match field {
        "name" => <Who id={row.id} name={row.name} about={row.headline}/>
        "can_skip" => <div class="badges">
          for name in row.can_skip { <span class="badge success">{name}</span> }
        </div>
        "last_assessed" => "{row.last_assessed.map(day => locale.date(day)) else "Never"}"
        "consent" => <div class="badges">
          if row.consent is some(said) { <ConsentStatus said={said}/> }
          if row.is_hired == true { <span class="badge primary">"Hired"</span> }
        </div>
        else => "{@table.cell_text(row, field)}"
      }
    }
  </DataTable>
  if @is_adding {
    <NewCandidateDialog on.close={@is_adding = false}/>
  }
}
