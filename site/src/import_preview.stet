// What importing a file would do, or why it can't be imported.
import fields
import extra/data_table { Column }
import ../../src/import_plan { Reason }
import ../../src/imports { Preview, PreviewedPerson }
import ../../src/sheet { Problem }
import ./consent_parts { consent_label }

pub view ProblemList(file_name: Str, first: [Problem], more: Int) {
  <p class="alert danger file-name" role="alert">
    "{file_name} can't be imported, since it has "
    "{(first.size + more).with_noun("problem", "problems")}. Correct it, and choose it again."
  </p>
  <ul class="list problems">
    for i, problem in first key i {
      <li><div><strong>"Row {problem.row}, {problem.column}: "</strong>{problem.message}</div></li>
    }
    if more > 0 { <li>"And {more.with_commas()} more."</li> }
  </ul>
}

table explanation(reason: Reason) -> Str {
  :remembered_address => "Whole row: this address declined further contact before."
  :in_the_book        => "Result: the book already has it."
  :imported_before    => "Result: it was imported before, and then corrected or deleted."
  :in_an_earlier_row  => "Result: an earlier row has it."
  :failure_that_day   => "Result: it's a pass, and there's a failure on the same day."
}

// Each list shows some of these fields.
data Line {
  id: Text,
  name: Text,
  email: Text = "",
  name_in_book: Text = "",
  answer: Text = "",
  row: Text = "",
  why: Text = "",
}

Line is fields.Fields

fn line_for(person: PreviewedPerson) -> Line {
  Line {
    id: person.email,
    name: person.name,
    email: person.email,
    name_in_book: person.name_in_book else "",
    answer: person.new_answer.map(said => Text(consent_label(said))) else "",
  }
}

fn column(field: Str, label: Str) -> Column {
  data_table.column(field, label, sortable: false, cell_class: "wrap")
}

pub view PreviewLists(preview: Preview) {
  live newcomers = preview.people.filter(it => it.name_in_book is none).map(line_for)
  live known = preview.people.filter(it => it.name_in_book is not none).map(line_for)
  live changing = preview.people.filter(it => it.new_answer is not none).map(line_for)
  live skipped = preview.skips.map(it => {
    Line { id: "{it.row}", row: "{it.row}", name: it.name, why: explanation(it.reason) }
  })

  live rows_skipped = preview.skips.count(it => it.reason is :remembered_address)

  (name, email) = (column("name", "Name in the file"), column("email", "Email"))

  <dl class="stats import-figures">
    <Figure label="New people" count={@newcomers.size}/>
    <Figure label="Already in the book" count={@known.size}/>
    <Figure label="Answers changing" count={@changing.size}/>
    <Figure label="Results to add" count={preview.result_count}/>
    <Figure label="Results skipped" count={@skipped.size - @rows_skipped}/>
    <Figure label="Rows skipped" count={@rows_skipped}/>
  </dl>
  <Listing title="New people" lines={@newcomers} columns={[name, email]}/>
  <Listing
    title="Already in the book"
    lines={@known}
    columns={[name, email, column("name_in_book", "Name in the book")]}
  />
  <Listing
    title="Answers changing"
    lines={@changing}
    columns={[name, email, column("answer", "Becomes")]}
  />
  <Listing
    title="Skipped"
    lines={@skipped}
    columns={[column("row", "Row"), name, column("why", "What's skipped, and why")]}
  />
}

view Figure(label: Str, count: Int) {
  <div><dt>{label}</dt><dd>{count.with_commas()}</dd></div>
}

view Listing(title: Str, lines: List<Line>, columns: [Column]) {
  live table = data_table.table(lines, line => line.id, columns)

  if not lines.is_empty() {
    <section aria-label={title}>
      <h3>{title}</h3>
      <data_table.Table table={@table} label={title}/>
      if lines.size > data_table.Query {}.page_size {
        <data_table.Footer table={@table} label={title}/>
      }
    </section>
  }
}
