// What an import's file has to look like.
import ../../share/import_limits { max_megabytes, max_rows }

pub view ImportGuide() {
  <section class="import-guide">
    <h2>"The columns"</h2>
    <p class="muted">
      "The first row names them, in any order, and there can be no others. Give each result a row "
      "of its own. A file can have {max_megabytes} MB, and {max_rows.with_commas()} rows after "
      "its header."
    </p>
    <ul class="list">
      <Columns names={["name", "email"]}>
        "Every row needs both. Rows with one address are one person, and must have one name."
      </Columns>
      <Columns names={["headline", "phone", "private notes"]}>
        "Someone new gets the first that's filled in for each. Someone whose address is already in "
        "the book keeps their details."
      </Columns>
      <Columns names={["answer"]}>
        "Whether you may contact them again: agreed, declined or blank. Any declined row makes them "
        "Declined, and agreed only replaces Not asked."
      </Columns>
      <Columns names={["assessment", "outcome", "date"]}>
        "A result needs all three: one of " <a href="/assessments">"your assessments"</a>
        ", passed or failed, and a date as 2026-03-31 or 31/03/2026, never month first. It's saved "
        "as yours. Leave them blank in a row with no result."
      </Columns>
      <Columns names={["result notes"]}>"Notes on that result, which the whole team sees."</Columns>
    </ul>
    <p class="muted">
      "Offers aren't imported, so someone you hired is suggested until you record theirs."
    </p>
  </section>
}

view Columns(names: [Str], children: view()) {
  <li>
    <div>
      <div class="badges">
        for name in names { <code>{name}</code> }
      </div>
      <small>children()</small>
    </div>
  </li>
}
