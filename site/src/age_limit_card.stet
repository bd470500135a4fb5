// The age limit, and the recruiter's form for changing it.
import editing { Draft }
import ../../src/age_limit { LimitInForce }

pub view AgeLimitCard(limit: LimitInForce, may_change: Bool) {
  var draft = Draft.of(limit.months)

  <div class="card row age-limit">
    <hgroup>
      <h2>"Results count for {limit.months.with_noun("month", "months")}"</h2>
      <p role="status">
        "With that limit, {limit.passes_that_count.with_noun("pass counts", "passes count")} today."
      </p>
    </hgroup>
    if may_change {
      <form class="row" edits={edit @draft} key={1} on.submit={await Server.age_limit.set(form)}>
        <div>
          <div class="input">
            <input
              aria-label="Age limit in months"
              inputmode="numeric"
              value={edit @draft}
              required
            />
            <span>"months"</span>
          </div>
        </div>
        <button>"Set limit"</button>
      </form>
    }
  </div>
}
