// An interviewer's day: who is being interviewed, and the results that they entered last.
import ../../src/pipeline
import ../../src/results
import ./applicant_card { ApplicantCard }
import ./layout { Shell }
import ./parts { ScreenHeader, Who }
import ./result_list { ResultList }

view InterviewsScreen() at "/interviews" in Shell {
  live under_way = await Server.pipeline.under_way()
  live mine = await Server.results.my_newest()

  <ScreenHeader
    title="Interviews"
    about="Everyone who is being interviewed, with what they have left to do."
  />
  if @under_way.is_empty() {
    <p class="empty">
      <span>
        "Nobody is being interviewed. You can still record a result on any "
        <a href="/candidates">"candidate's page"</a> "."
      </span>
    </p>
  }
  <ul class="people-rows">
    for applicant in @under_way key (applicant.progress.candidate.id, applicant.opening_id) {
      candidate = applicant.progress.candidate
      <ApplicantCard applicant={applicant}>
        <Who id={candidate.id} name={candidate.name} about="For {applicant.opening}"/>
      </ApplicantCard>
    }
  </ul>
  <section>
    <h2>"The results you entered last"</h2>
    <ResultList listed={@mine} names_candidates={true}/>
  </section>
}
