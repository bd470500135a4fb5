// What the server saves, and the rules that every change has to follow.
part references

import server/members
import server/private_rows { Private }
import server/saved_state
import server/store
import ./counting { Cutoff }
import ./office
import ./roles { Role }
import ./rows {
  AgeLimit, Answer, Application, Assessment, Candidate, Contact, Name, Offer, Opening, Result,
}

pub type State {
  pub age_limit: AgeLimit = 12,
  pub names: store.Table<Text, Name> = store.Table(),  // the team's, by account id
  pub assessments: store.Table<Text, Assessment> = store.Table(),
  pub openings: store.Table<Text, Opening> = store.Table(),
  pub candidates: store.Table<Text, Candidate> = store.Table(),

  // By candidate and id, so each candidate's are together, in the order that they were entered.
  pub results: store.Table<(Text, Text), Result, store.InMemory, ResultIndexes> = store.Table(),
  // by candidate and opening
  pub applications: store.Table<(Text, Text), Application> = store.Table(),

  // Only the recruiter can look inside these rows. Their keys begin with a candidate's id.
  pub contacts: store.Table<Text, Private<Contact>> = store.Table(),
  pub answers: store.Table<Text, Private<Answer>> = store.Table(),
  // by candidate and opening
  pub offers: store.Table<(Text, Text), Private<Offer>> = store.Table(),
}

pub State is store.Tables

pub data ResultIndexes { author: store.Index<Text>, assessment: store.Index<Text> }

pub ResultIndexes is store.Indexes<(Text, Text), Result> {
  fn add_keys(edit self, _key: (Text, Text), saved: Result) {
    @author.add(saved.author_id)
    @assessment.add(saved.details.assessment_id)
  }
}

pub fn State.cutoff(self, now: Moment) -> Cutoff {
  Cutoff { today: office.today(now), months: @age_limit }
}

pub const database = saved_state.Database<State>.new()

// Users sign in with an email address that they've shown is theirs. Their session is in a cookie.
pub const store_options: saved_state.Options = saved_state.Options {
  members: members.Options {
    token_transport: :cookie,
    names: :confirmed_emails,
    top_role: Role.recruiter.rank,  // This lets a successor disable a recruiter who has left.
  },
}

pub State is saved_state.Stored {
  keeps_members = true
  keeps_jobs = true
  staff_role = Role.recruiter.rank

  // This runs after every change, and nothing is saved if a rule is broken.
  fn rules(before: State, after: State, edit tx: saved_state.Tx) {
    by_recruiter = tx.role >= Role.recruiter.rank
    kept_book = tx.keeps_rule(
      "only the recruiter keeps the book",
      by_recruiter or is_same_book(before, after),
    )
    proved require kept_book

    only_own_name = after.names.all_changes(before.names, (id, _, _) => id == tx.user_id)
    tx.guard_rule("only the recruiter names someone else", by_recruiter or only_own_name)

    only_own_edits = after.results.all_changes(before.results, (_, previous, current) => {
      saved = current else return true
      saved.author_id == tx.user_id and (previous is none or previous?.author_id == tx.user_id)
    })

    kept_authors = tx.keeps_rule("only its author enters or edits a result", only_own_edits)
    proved require kept_authors

    only_own_deletes = after.results.all_changes(before.results, (_, previous, current) => {
      current is not none or by_recruiter or previous?.author_id == tx.user_id
    })

    kept_results =
      tx.keeps_rule("only its author or the recruiter deletes a result", only_own_deletes)
    proved require kept_results

    none_ahead = after.results.all_new_values(
      before.results,
      saved => saved.details.held_on,
      held_on => held_on <= office.today(tx.now),
    )
    kept_dates = tx.keeps_rule("no result is dated in the future", none_ahead)
    proved require kept_dates

    none_declined = after.applications.all_changes(before.applications, (key, _, current) => {
      if current?.is_active != true { return true }
      stored = after.answers.get(key.0) else return true
      stored.read(private_rows.read_as(stored.owner))?.consent != :declined
    })

    kept_wishes = tx.keeps_rule("nobody who declined is brought into an opening", none_declined)
    proved require kept_wishes
  }

  fn invariants(before: State, after: State, edit checks: saved_state.Checks) {
    checks.guard_rule("a row only refers to what's in the book", has_what_rows_name(before, after))
    checks.guard_rule(
      "nothing is removed while a row refers to it",
      removes_only_unused(before, after),
    )
  }
}

fn is_same_book(before: State, after: State) -> Bool {
  // A new table won't compile until it's listed here. Names and results have rules of their own.
  State {
    names: _,
    results: _,
    age_limit,
    applications,
    offers,
    assessments,
    openings,
    candidates,
    contacts,
    answers,
  } = after

  age_limit == before.age_limit
    and assessments.all_changes(before.assessments, (_, _, _) => false)
    and openings.all_changes(before.openings, (_, _, _) => false)
    and candidates.all_changes(before.candidates, (_, _, _) => false)
    and contacts.all_changes(before.contacts, (_, _, _) => false)
    and answers.all_changes(before.answers, (_, _, _) => false)
    and applications.all_changes(before.applications, (_, _, _) => false)
    and offers.all_changes(before.offers, (_, _, _) => false)
}
