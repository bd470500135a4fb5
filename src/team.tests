// Draws changes to the team, and compares who is then on it, and whose links work, with a plain
// model of NOTES.md.
import server/scenarios { kill, start }
import ./fixtures { accept, account_id_of, invited, send_invitation, signed_in, team_names }
import ./main { play }
import ./roles { Role }
import ./people

type Sender = sol | tess
type Guest = uma | vic

// Rita takes each step that doesn't say who does.
type Step =
  | invite(Sender, Guest, Role)
  | join(Guest)
  | withdraw(Guest)
  | disable_and_enable(Sender)
  | demote_and_promote(Sender)
  | confirm_as_recruiter(Sender)
  | restart

type Status = outside | invited_by(Sender) | joined

// `codes` has the last that each guest was sent.
data Team {
  statuses: List<Status> = List.filled(2, Status.outside),
  codes: Map<Guest, Text> = Map(),
}

// Takes the step on the server, and updates the model.
fn Team.apply(edit self, step: Step) {
  rita = signed_in("rita")
  match step {
    :invite(sender, guest, role) => {
      if @statuses[Int(guest)] is :joined { return }
      @codes[guest] = send_invitation(signed_in(sender.name), guest.name, role)
      @statuses[Int(guest)] = :invited_by(sender)
    }
    :join(guest) => @try_link(guest)
    :withdraw(guest) => {
      if @statuses[Int(guest)] is not :invited_by(_) { return }
      rita.send(Server.people.withdraw(account_id_of(rita, guest.name)))
      @statuses[Int(guest)] = :outside
    }
    :disable_and_enable(sender) => {
      for is_disabled in [true, false] {
        rita.send(Server.people.set_disabled(account_id_of(rita, sender.name), is_disabled))
      }

      @drop_guests_of(sender)
    }
    :demote_and_promote(sender) => {
      for role in [Role.interviewer, :recruiter] {
        rita.send(Server.people.set_role(account_id_of(rita, sender.name), role))
      }

      @drop_guests_of(sender)
    }
    :confirm_as_recruiter(sender) => {
      rita.send(Server.people.set_disabled(account_id_of(rita, sender.name), false))
      rita.send(Server.people.set_role(account_id_of(rita, sender.name), :recruiter))
    }
    :restart => {
      kill()
      start([])
    }
  }

  guests = Guest.all.filter(guest => @statuses[Int(guest)] is not :outside)
  expect team_names(rita) == ["Recruiter", "sol", "tess"] + guests.map(guest => Text(guest.name))
}

fn Team.drop_guests_of(edit self, sender: Sender) {
  for edit status in @statuses {
    if status == :invited_by(sender) { status = :outside }
  }
}

fn Team.try_link(edit self, guest: Guest) {
  code = @codes.get(guest) else return
  if @statuses[Int(guest)] is :invited_by(_) {
    accept(code)
    @statuses[Int(guest)] = :joined
  } else {
    expect accept(code) fails e and e.code == "bad-link"
  }
}

type Steps = List<Step> where it.size <= 8

test "an invitation lasts just while its last sender stays a recruiter" (
  first: (Sender, Role),
  steps: Steps,
) with scenarios {
  set_time_limit(2m)
  play(() => {
    for sender in Sender.all { _ = invited(sender.name, :recruiter) }
    var team = Team {}
    for step in [Step.invite(first.0, :uma, first.1)] + steps { team.apply(step) }
    for guest in Guest.all { team.try_link(guest) }
  })
}
