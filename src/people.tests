import tasks
import test_tabs { css, open_tab }
import server/scenarios { anonymous, checkpoint, wait }
import ./fixtures {
  accept, account_id_of, add_candidate, invited, mailed_code, record_result, results_of,
  send_invitation, sign_in_by_form, signed_in, start_book, team_names,
}
import ./main { play }
import ./reset
import ./roles { Role }

test "the recruiter invites someone, promotes them, demotes them, and disables them"
    with scenarios, test_tabs {
  play(() => {
    (office, since) = (signed_in("rita").open_tab("/account"), checkpoint())
    office.click("Account menu")
    office.click("Team")
    office.click("Invite an interviewer")
    office.type("Their name", "ann")
    office.type("Their email", "ann@example.com")
    office.click("Invite")
    anonymous().send(Server.reset.set_password(mailed_code("ann", since), "a-password"))

    ann = signed_in("ann")
    expect ann.send(Server.people.list()) fails e and e.kind is :forbidden
    office.click("Make ann@example.com recruiter")
    office.click("Hand over")
    expect ann.send(Server.people.list()).size == 2
    office.click("Make ann@example.com interviewer")
    expect ann.send(Server.people.list()) fails e and e.kind is :forbidden
    office.click("Disable ann@example.com")
    expect ann.send(Server.people.list()) fails e and e.kind is :signed_out
  })
}

test "someone who is disabled and then enabled has their password and their results back"
    with scenarios, test_tabs {
  play(() => {
    (book, (ann, _)) = (start_book(), invited("ann"))
    record_result(ann, add_candidate(book, "Ana"), book.coding, :passed, "2027-02-01")
    office = book.rita.open_tab("/people")
    office.click("Disable ann@example.com")
    office.click("Enable ann@example.com")

    tab = open_tab("/", browser: "ann's")
    sign_in_by_form(tab, "ann", "a-password")
    tab.click("Interviews")
    tab.click("Edit the Coding result of Feb 1, 2027")
    tab.click("Fail")
    tab.click("Save")
    expect tab.texts(css(".results .badge")) == ["Failed"]
    expect results_of(book, "Ana") == ["Coding failed 2027-02-01"]
  })
}

test "an interviewer can't invite anyone, give a role, or disable a colleague" with scenarios {
  play(() => {
    ((ann, ann_id), (_, bo_id)) = (invited("ann"), invited("bo"))
    inviting = Server.people.invite("cy", "cy@example.com", :interviewer)
    expect ann.send(inviting) fails e and e.kind is :forbidden
    expect ann.send(Server.people.set_role(ann_id, :recruiter)) fails e and e.kind is :forbidden
    expect ann.send(Server.people.set_disabled(bo_id, true)) fails e and e.kind is :forbidden
  })
}

test "a recruiter can disable another, even the first, but not themselves" with scenarios {
  play(() => {
    ((ann, ann_id), first) = (invited("ann", :recruiter), signed_in("rita"))
    ann.send(Server.people.set_disabled(account_id_of(ann, "rita"), true))
    expect first.send(Server.people.list()) fails e and e.kind is :signed_out
    expect ann.send(Server.people.set_disabled(ann_id, true)) fails e and e.kind is :forbidden
  })
}

test "disabling or demoting a recruiter withdraws their invitations, for good" with scenarios {
  play(() => {
    (rita, (sol, sol_id)) = (signed_in("rita"), invited("sol", :recruiter))
    toms_code = send_invitation(sol, "tom", each(Role.all))
    accept(send_invitation(sol, "uma"))
    vics_code = send_invitation(rita, "vic")

    is_demoted = each(false, true)
    for is_restored in [false, true] {
      if is_demoted {
        rita.send(
          Server.people.set_role(sol_id, if is_restored { :recruiter } else { :interviewer })
        )
      } else {
        rita.send(Server.people.set_disabled(sol_id, not is_restored))
      }

      expect accept(toms_code) fails e and e.code == "bad-link"
      expect team_names(rita) == ["Recruiter", "sol", "uma", "vic"]
    }

    accept(vics_code)
    for name in ["uma", "vic"] {
      expect signed_in(name).send(Server.account.me()).name == name
    }
  })
}

// Either could otherwise be brought back to life, by enabling them or by asking for a new link.
test "an invitation is withdrawn even if it has expired, or its invitee is disabled"
    with scenarios {
  play(() => {
    (sol, sol_id) = invited("sol", :recruiter)
    _ = send_invitation(sol, "tom", :recruiter)
    if each(false, true) {
      wait(200h)
    } else {
      sol.send(Server.people.set_disabled(account_id_of(sol, "tom"), true))
    }

    rita = signed_in("rita")
    rita.send(Server.people.set_disabled(sol_id, true))
    expect team_names(rita) == ["Recruiter", "sol"]
  })
}

test "an invitation that races its sender's disabling or demotion doesn't outlast it"
    with scenarios {
  play(() => {
    (rita, (sol, sol_id), is_demoted) =
      (signed_in("rita"), invited("sol", :recruiter), each(false, true))
    simulate(only: [], () => {
      _ = tasks.map_index(2, i => match (i, is_demoted) {
        (0, _) => sol.post_call(Server.people.invite("tom", "tom@example.com", :recruiter))
        (_, true) => rita.post_call(Server.people.set_role(sol_id, :interviewer))
        (_, false) => rita.post_call(Server.people.set_disabled(sol_id, true))
      })
    })

    expect team_names(rita) == ["Recruiter", "sol"]
  })
}
