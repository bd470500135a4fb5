// The example in README.md, step by step. Change the two together.
import test_tabs { css, open_tab, role }
import server/scenarios
import ./fixtures { sign_in_by_form }
import ./main { play }

fn finalists(today: Str) -> Text {
  """
    name,email,answer,assessment,outcome,date
    Maria Souza,maria@example.com,agreed,Screening,passed,{today}
    Maria Souza,maria@example.com,agreed,Coding,passed,{today}
    João Lima,joao@example.com,,Screening,passed,{today}
    João Lima,joao@example.com,,Coding,passed,2020-03-31
    Davi Rocha,davi@example.com,declined,Coding,passed,{today}
    """
}

test "the example in README.md goes as it says" with scenarios, test_tabs {
  set_time_limit(2m)
  play(() => {
    tab = open_tab("/")
    sign_in_by_form(tab, "rita", "a-password")
    tab.click("Assessments")
    for (name, minutes) in [("Screening", "30"), ("Coding", "90"), ("Design", "60")] {
      tab.click("New assessment")
      tab.type("Name", name)
      tab.type("Minutes it takes", minutes)
      tab.click("Save")
    }

    tab.click("Openings")
    tab.click("New opening")
    tab.type("Job title", "Backend")
    for name in ["Screening", "Coding", "Design"] {
      tab.type("Pick an assessment", name)
      tab.click(role(:option, name: name))
    }

    tab.click("Save")
    tab.click("Candidates")
    tab.click("Import")
    tab.add_file("finalists.csv", "text/csv", finalists("2027-03-01"))
    tab.drop_files(css(".drop-zone"), ["finalists.csv"])
    tab.click("Confirm import")
    expect tab.has_text(css(".alert"), "Added 3 people and 5 results")

    tab.click("Openings")
    tab.click("Backend")
    expect tab.texts(css(".suggestions :is(.who a, .badge, .distance > *)")) == [
      "Maria Souza", "1 left", "Skips 2 of 3, saving 2 h",
      "João Lima", "Ask first", "2 left", "Skips 1 of 3, saving 30 min",
    ]
    expect tab.texts(css(".tile.passed strong")) == ["Screening", "Coding", "Screening"]
    expect tab.texts(css(".tile.out-of-date strong")) == ["Coding"]
    tab.click("Pick up with Maria Souza")
    expect tab.is_visible("Record Design for Maria Souza")
  })
}
