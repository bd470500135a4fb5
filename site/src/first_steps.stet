// What the recruiter of a new book sees in place of the openings.

pub view FirstSteps() {
  <div class="card stack first-steps">
    <h2>"Start your book"</h2>
    <ol>
      <li>
        <a href="/assessments">"List your assessments"</a> ", and say how long a result counts for."
      </li>
      <li>
        <a href="/candidates">"Add your past finalists"</a>
        ", with their results and whether you may contact them again, or "
        <a href="/candidates/import">"import them from a spreadsheet"</a> "."
      </li>
      <li>
        <a href="/people">"Invite your interviewers"</a>
        ", so that they can record results themselves."
      </li>
      <li>"Add an opening, and see who is closest to it."</li>
    </ol>
  </div>
}
