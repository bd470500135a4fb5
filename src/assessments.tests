import test_tabs { css }
import server/scenarios
import ./fixtures { invited, signed_in }
import ./main { play }

with scenarios

test "the recruiter adds, edits and deletes an assessment" with test_tabs {
  play(() => {
    tab = signed_in("rita").open_tab("/assessments")
    for name in ["System design", "Ética"] {
      tab.click("New assessment")
      tab.type("Name", name)
      tab.type("Minutes it takes", "90")
      tab.click("Save")
    }

    expect tab.texts(css(".assessments strong")) == ["Ética", "System design"]
    tab.click("Edit Ética")
    tab.type("Minutes it takes", "0")
    tab.click("Save")
    expect tab.is_visible("Enter from 1 to 2,400 minutes.")
    tab.type("Minutes it takes", "45")
    tab.click("Save")
    expect tab.texts(css(".assessments .muted")) == ["45 min", "1 h 30 min"]

    tab.click("Delete Ética")
    tab.click("Delete")
    expect tab.texts(css(".assessments strong")) == ["System design"]
  })
}

test "two assessments can't share a name" {
  play(() => {
    rita = signed_in("rita")
    _ = rita.send(Server.assessments.add(AssessmentDetails { name: "Coding" }))
    (design, clash) = (AssessmentDetails { name: "Design" }, AssessmentDetails { name: " CODING " })
    id = rita.send(Server.assessments.add(design))
    expect rita.send(Server.assessments.add(clash)) fails e and e.message.contains("already")
    expect rita.send(Server.assessments.update(id, Edit.of(design, clash))) fails e
      and e.message.contains("already")
  })
}

test "an interviewer reads the assessments, but can't change them" with test_tabs {
  play(() => {
    _ = signed_in("rita").send(Server.assessments.add(AssessmentDetails { name: "Coding" }))
    (ivo, _) = invited("ivo")
    tab = ivo.open_tab("/assessments")
    expect tab.is_visible("Coding") and tab.count(css("main button")) == 0
    expect ivo.send(Server.assessments.add(AssessmentDetails { name: "Chess" })) fails e
      and e.message == "Only the recruiter can do that."
  })
}
