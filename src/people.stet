// What the recruiter does to other people's accounts. Nobody can change their own, so a recruiter
// is always left.
//
// Nothing here sets a password or an address, since whoever can do that can sign in as anyone, and
// read what's private to them. People choose their own passwords, by a link that's mailed to them.
import server/backend { After, Staff, Tx }
import server/members
import server/password_reset
import ./account
import ./account_mail
import ./roles { Role }
import ./rows { Name }
import ./state { database, State }

// If the role went to whoever joined first, a stranger could take over a new server. If no
// recruiter can sign in, a new ADMIN_EMAIL adds another, who can then disable the old ones.
pub fn add_first_recruiter() {
  members.add_admin_from_env_with(
    "ADMIN_EMAIL",
    "ADMIN_PASSWORD",
    database,
    Role.recruiter.rank,
    (draft, admin) => {
      draft.state.names.insert(admin.id, starting_name(draft.state, admin.id))
    },
  )
}

fn starting_name(db: State, recruiter_id: Str) -> Name {
  var name: Name = "Recruiter", number = 1
  while db.colleague_has_name(recruiter_id, name) {
    number += 1
    name = Name.of("Recruiter {number}") else panic("that's short enough")
  }

  name
}

pub data Colleague {
  key id: Text,
  name: Text,
  email: Text,
  role: Role,
  is_invited: Bool,
  is_disabled: Bool,
  may_change: Bool,
}

export query list(staff: Staff) -> List<Colleague> {
  database.members().list().items.map(member => Colleague {
    id: member.id,
    name: account.name_of(database.state(), member.id),
    email: member.name,
    role: roles.with_rank(member.role),
    is_invited: member.invited,
    is_disabled: member.disabled,
    may_change: member.id != staff.id,
  })
}

// Adds a member, and mails them a link. Until they've used it, inviting them again sends a new one.
// Checking the mail settings needs a port, which a transaction can't use. So this returns `After`,
// and Invitation's `save` is the transaction.
export mutation invite(_: Staff, name: Name, email: Text, role: Role) -> After<Invitation, ()> {
  account_mail.check_can_send()
  After(Invitation { name, email, role })
}

data Invitation { name: Name, email: Text, role: Role }

Invitation is backend.Change {
  fn save(self, staff: Staff, edit db: State, edit tx: Tx) {
    member = password_reset.invite(edit tx, @email, members.as_staff(staff), database)
    members.set_role(edit tx, member.id, @role.rank, members.as_staff(staff), database)
    account.save_name(edit db, member.id, @name)
    db.invited_by.put(member.id, staff.id)
  }
}

// Removes someone who hasn't accepted, which ends their link and frees their address.
export mutation withdraw(staff: Staff, edit db: State, edit tx: Tx, id: Text) {
  remove_invitee(staff, edit db, edit tx, id)
}

export mutation set_role(staff: Staff, edit db: State, edit tx: Tx, id: Text, role: Role) {
  members.set_role(edit tx, id, role.rank, members.as_staff(staff), database)
  if role is not :recruiter { withdraw_all_sent_by(staff, edit db, edit tx, id) }
}

// For someone who has left. They're signed out and can't sign in, and their rows stay.
export mutation set_disabled(
  staff: Staff,
  edit db: State,
  edit tx: Tx,
  id: Text,
  is_disabled: Bool,
) {
  if is_disabled {
    members.disable(edit tx, id, members.as_staff(staff), database)
    withdraw_all_sent_by(staff, edit db, edit tx, id)
  } else {
    members.enable(edit tx, id, members.as_staff(staff), database)
  }
}

// An invitation rests on its sender's authority, so it ends with that. Those who have joined stay.
fn withdraw_all_sent_by(staff: Staff, edit db: State, edit tx: Tx, sender_id: Str) {
  for (id, sent_by) in db.invited_by.all().to_list() {
    invariant every other: Text {
      db.names.row(other) is none or identical(db.names.row(other), (old db.names).row(other))
    }

    if sent_by == sender_id and tx.members.get(id)?.invited == true {
      remove_invitee(staff, edit db, edit tx, id)
    }
  }
}

fn remove_invitee(staff: Staff, edit db: State, edit tx: Tx, id: Str) {
  members.withdraw_invitation(edit tx, id, members.as_staff(staff), database)
  db.names.remove(id)
  db.invited_by.remove(id)
}
