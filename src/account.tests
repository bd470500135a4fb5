import calls { Edit }
import tasks
import test_tabs { css, open_tab }
import server/scenarios { TestClient, start }
import ./fixtures {
  account_id_of, invited, send_invitation, sign_in_by_form, signed_in, team_names,
}
import ./main { play }
import ./people

test "signing in takes the right password, which its owner can change" with scenarios, test_tabs {
  play(() => {
    (_, tab) = (invited("ann"), open_tab("/"))
    sign_in_by_form(tab, "ann", "a-wrong-one")
    expect tab.is_visible("Those details don't match an account.")
    sign_in_by_form(tab, "ann", "a-password")
    tab.visit("/account")
    tab.type("Current password", "a-password")
    tab.type("New password", "another-password")
    tab.click("Change password")
    expect tab.is_visible("Your password has been changed.")
  })
}

test "the recruiter of an empty book is told how to begin, and gives their name"
    with scenarios, test_tabs {
  play(() => {
    tab = signed_in("rita").open_tab("/")
    expect tab.is_visible("Start your book")
    for address in ["/interviews", "/candidates", "/offers", "/assessments"] {
      tab.visit(address)
      expect tab.title().lower_ascii() == address[1..]
    }

    tab.visit("/account")
    tab.type("Your name", "Rita Azevedo")
    tab.click("Change name")
    expect tab.has_text("Account menu", "Rita Azevedo")
  })
}

// ## Names

fn set_name(person: TestClient, name: Name) {
  _ = person.send(Server.account.rename(Edit.of(person.send(Server.account.me()).name, name)))
}

const name_is_taken = "Someone else on the team has that name."

test "nobody takes a colleague's name, or is invited under it" with scenarios, test_tabs {
  play(() => {
    (rita, ann, bo) = (signed_in("rita"), invited("ann").0, invited("bo").0)
    set_name(ann, "Ann")
    tab = bo.open_tab("/account")
    tab.type("Your name", "ann")
    tab.click("Change name")
    expect team_names(rita) == ["Ann", "Recruiter", "bo"]
    expect tab.texts(css("[name=name] .field-error")) == [name_is_taken]

    office = rita.open_tab("/people")
    office.click("Invite an interviewer")
    office.type("Their name", "Ann")
    office.type("Their email", "another-ann@example.com")
    office.click("Invite")
    expect office.texts(css(".field-error")) == [name_is_taken]
    expect office.attribute("Their name", "aria-invalid") == "true"

    set_name(bo, "Ann Lima")
    set_name(ann, "ANN")
    for _ in 0..2 { _ = send_invitation(rita, "vic") }
    expect team_names(rita) == ["ANN", "Ann Lima", "Recruiter", "vic"]
  })
}

test "someone who is invited or disabled holds their name, until their invitation is withdrawn"
    with scenarios {
  play(() => {
    (rita, (_, ann_id), (bo, _)) = (signed_in("rita"), invited("ann"), invited("bo"))
    rita.send(Server.people.set_disabled(ann_id, true))
    _ = send_invitation(rita, "vic")
    for name in [Name("Ann"), "Vic "] {
      expect set_name(bo, name) fails e and e.message == name_is_taken
      expect rita.send(Server.people.invite(name, "cy@example.com", :interviewer)) fails e
        and e.message == name_is_taken
    }

    rita.send(Server.people.withdraw(account_id_of(rita, "vic")))
    set_name(bo, "Vic")
    expect team_names(rita) == ["Recruiter", "Vic", "ann"]
  })
}

test "of two people who take a name at the same time, one gets it" with scenarios {
  play(() => {
    names: List<Name> = ["ann", "bo"]
    team = names.map(name => invited(name).0)
    simulate(only: [], () => {
      _ = tasks.map_index(2, i => team[i].post_call(Server.account.rename(Edit.of(names[i], "Cy"))))
    })

    expect team_names(signed_in("rita")).count(name => name == "Cy") == 1
  })
}

test "each recruiter that ADMIN_EMAIL adds starts with a name of their own" with scenarios {
  play(() => {
    for name in ["sol", "tess"] { start(["ADMIN_EMAIL={name}@example.com"]) }
    expect team_names(signed_in("tess")) == ["Recruiter", "Recruiter 2", "Recruiter 3"]
  })
}

test "a name that was already shared can be saved again" {
  var db = State {}
  for id in ["ann", "another-ann"] { db.names.put(id, "Ann") }
  expect rename(backend.fake_user("ann"), edit db, Edit.of("Ann", "Ann")) == "Ann"
}
