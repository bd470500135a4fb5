// One opening.
import browser
import calls
import page { Files }
import router
import widgets/dialog
import ../../src/account
import ../../src/downloads
import ../../src/openings { ShownOpening }
import ./applicant_card { ApplicantCard }
import ./layout { Shell }
import ./open_form
import ./parts { ScreenHeader, Who }
import ./suggestion_list { SuggestionList }
import ./wording
import ../../src/pipeline { Applicant }
import ../../src/suggestions

view OpeningScreen(id: Text, edit page: Int = 1) at "/openings/{id}" in Shell {
  live is_recruiter = await Server.account.is_recruiter()
  live opening = await Server.openings.one(id)
  live applicants = await Server.pipeline.of_opening(id)
  live shortlist = await Server.suggestions.for_opening(id, @page)

  <ScreenHeader title={@opening.details.title} about={wording.opening_facts(@opening)}>
    if @is_recruiter {
      <OpeningButtons opening={@opening} applicants={@applicants}/>
    }
    <DownloadButton opening_id={id}/>
  </ScreenHeader>
  <ol class="needs" aria-label="Assessments it needs">
    for name in @opening.assessment_names { <li>{name}</li> }
  </ol>
  if not @opening.is_open { <p class="alert">"This opening is closed."</p> }
  <Applicants applicants={@applicants}/>
  if @shortlist is some(shortlist) {
    <SuggestionList opening_id={id} shortlist={shortlist} on.turn={@page = value}/>
  }
}

view OpeningButtons(opening: ShownOpening, applicants: [Applicant]) {
  live decision = calls.deciding_on(opening)

  fn close_or_reopen() {
    if applicants.any(applicant => applicant.stage is :interviewing) {
      detail = "That stops the interviews that are under way. Their results still count elsewhere."
      if not await dialog.confirm(
        "Close {opening.details.title}?",
        detail: detail,
        accept: "Close it",
      ) {
        return
      }
    }

    await Server.openings.set_open(@decision.seen, not opening.is_open)
  }

  fn delete() {
    if await dialog.confirm(
      "Delete {opening.details.title}?",
      accept: "Delete",
      is_destructive: true,
    ) {
      await Server.openings.delete(@decision.seen)
      router.replace("/")
    }
  }

  if applicants.is_empty() {
    <button class="ghost" on.click={await delete()}>"Delete…"</button>
  }
  <button on.click={open_form.show(:opening(opening))}>"Edit opening"</button>
  <button on.click={await close_or_reopen()}>
    if opening.is_open { "Close opening" } else { "Reopen" }
  </button>
}

view DownloadButton(opening_id: Str) {
  fn download() {
    list = await Server.downloads.of_opening(opening_id)
    Files.download(File([list.text], list.file_name, type: "text/csv"))
  }

  <button on.click={await download()}>"Download"</button>
}

view Applicants(applicants: [Applicant]) {
  <section class="applicants">
    <h2>"In this opening"</h2>
    if applicants.is_empty() { <p class="muted">"Nobody has been picked up for it."</p> }
    <ul class="people-rows">
      for applicant in applicants key applicant.progress.candidate.id {
        candidate = applicant.progress.candidate
        <ApplicantCard applicant={applicant}>
          <Who id={candidate.id} name={candidate.name} about={candidate.headline}/>
        </ApplicantCard>
      }
    </ul>
  </section>
}
