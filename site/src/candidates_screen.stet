// Everyone in the book, in a table to search, sort and filter.
import fields
import icons { Icon }
import extra/data_table { DataTable }
import ../../src/account
import ../../src/candidates { ListedCandidate }
import ./candidate_form { CandidateDialog }
import ./layout { Shell }
import ./parts { ScreenHeader, Who }

data CandidateRow { id: Text, name: Text, headline: Text }

CandidateRow is fields.Fields

fn row_of(listed: ListedCandidate) -> CandidateRow {
  CandidateRow {
    id: listed.profile.id,
    name: listed.profile.name,
    headline: listed.profile.headline,
  }
}

view CandidatesScreen() at "/candidates" in Shell {
  live is_recruiter = await Server.account.is_recruiter()
  live listed = await Server.candidates.list()
  live rows = @listed.map(row_of)
  live columns = [data_table.column("name", "Name", also_shows: ["headline"])]
  live table = data_table.table(@rows, row => row.id, @columns, default_sort: "name")
  var is_adding = false

  <ScreenHeader
    title="Candidates"
    about="Everyone in the book, from this search and every earlier one."
  >
    if @is_recruiter {
      <button class="primary" on.click={@is_adding = true}>
        <Icon name={icons.plus}/>"New candidate"
      </button>
    }
  </ScreenHeader>
  <DataTable table={@table} label="All candidates" empty="Nobody is in the book yet.">
    view cell(row, field) {
      match field {
        "name" => <Who id={row.id} name={row.name} about={row.headline}/>
        else => "{@table.cell_text(row, field)}"
      }
    }
  </DataTable>
  if @is_adding {
    <CandidateDialog saved={none} on.close={@is_adding = false}/>
  }
}
