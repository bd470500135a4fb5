// What the server saves, and the rules that every change has to follow.
import server/members
import server/saved_state
import server/store
import ./roles { Role }
import ./rows { Assessment, Name }

pub type State {
  pub names: store.Table<Text, Name> = store.Table(),  // the team's, by account id
  pub assessments: store.Table<Text, Assessment> = store.Table(),
}

pub State is store.Tables

pub const database = saved_state.Database<State>.new()

// Users sign in with an email address that they've shown is theirs. Their session is in a cookie.
pub const store_options: saved_state.Options = saved_state.Options {
  members: members.Options {
    token_transport: :cookie,
    names: :confirmed_emails,
    top_role: Role.recruiter.rank,  // This lets a successor disable a recruiter who has left.
  },
}

pub State is saved_state.Stored {
  keeps_members = true
  keeps_jobs = true
  staff_role = Role.recruiter.rank

  // This runs after every change, and nothing is saved if a rule is broken.
  fn rules(before: State, after: State, edit tx: saved_state.Tx) {
    by_recruiter = tx.role >= Role.recruiter.rank
    kept_book = tx.keeps_rule(
      "only the recruiter keeps the book",
      by_recruiter or is_same_book(before, after),
    )
    proved require kept_book

    only_own_name = after.names.all_changes(before.names, (id, _, _) => id == tx.user_id)
    tx.guard_rule("only the recruiter names someone else", by_recruiter or only_own_name)
  }
}

fn is_same_book(before: State, after: State) -> Bool {
  // A new table won't compile until it's listed here.
  State { names: _, assessments } = after
  assessments.all_changes(before.assessments, (_, _, _) => false)
}
