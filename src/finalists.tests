import ./fixtures { day, described, taken }

fn reading(text: Str) -> (Finalists, List<Text>) {
  var problems = List<Problem>()
  rows = sheet.read(text, edit problems)
  ids = Map.of(["coding", "redação"], name => (Text(name), "{name}-id"))
  found = read(rows, ids, day("2027-03-01"), edit problems)
  (found, described(problems))
}

fn problems_in(heading: Str, cells: Str) -> List<Text> {
  reading("name,email,{heading}\nAna,ana@example.com,{cells}").1
}

test "rows with one address are one person, who gets the first cell that's filled in for each detail" {
  (found, problems) = reading("""
    name,email,headline,phone,private notes
    João,joao@example.com,,11,
    Bia,bia@example.com,Designer,,
    JOÃO,JOAO@example.com,Engineer,22,
    joão,joao@example.com,Manager,,Call late
    """)

  expect problems.is_empty()
  expect found.people.values() == [
    Finalist {
      rows: [2, 4, 5],
      name: "João",
      headline: "Engineer",
      phone: "11",
      notes: "Call late",
    },
    Finalist { rows: [3], name: "Bia", headline: "Designer" },
  ]
}

test "any row's refusal stands, wherever it comes" {
  answers: List<Text> = List.filled_by(3, _ => each("", "Agreed", "DECLINED"))
  (found, _) = reading("name,email,answer" + answers.map(it => "\nAna,a@example.com,{it}").join(""))
  expect found.people.values()[0].said
    == if answers.has("DECLINED") {
      :declined
    } else if answers.has("Agreed") {
      :agreed
    } else {
      :unasked
    }
}

test "a result's words are matched without case, and its date is never month first" {
  (found, problems) = reading("""
    name,email,assessment,outcome,date,result notes
    Ana,ana@example.com,REDAÇÃO,Failed,03/02/2027,
    Ana,ana@example.com,,,,
    Ana,ana@example.com,Coding,PASSED,2027-03-01,Quick
    """)

  expect problems.is_empty() and found.results.map(it => it.row) == [2, 4]
  expect found.results.map(it => copy it.details) == [
    taken("redação-id", :failed, "2027-02-03"),
    ResultDetails { ..taken("coding-id", :passed, "2027-03-01"), notes: "Quick" },
  ]
}

test "a date has one of two forms, and has to exist" {
  expect read_date("29/02/2024") == day("2024-02-29")
  for cell in [
    "29/02/2026", "03/31/2026", "3/2/2026", "03/02/26", "2026/03/31", "31-03-2026", "//",
  ] {
    expect read_date(cell) is none
  }
}

test "a date before 2000 is a problem" {
  (heading, slip) = ("assessment,outcome,date", each("01/01/0026", "1999-12-31"))
  expect problems_in(heading, "coding,failed,{slip}")
    == ["2 date: “{slip}” is before 1 January 2000. Check its year."]
  expect problems_in(heading, "coding,failed,01/01/2000").is_empty()
}

test "a row with any part of a result needs the rest" {
  expect problems_in("result notes", "Quick") == [
    "2 assessment: A result needs an assessment.",
    "2 outcome: A result needs an outcome, which is passed or failed.",
    "2 date: A result needs a date.",
  ]
}

test "each of a row's faults is a problem" {
  expect reading("name,email,answer,assessment,outcome,date\n,ana,unasked,Chess,maybe,02/03/2027").1
    == [
      "2 name: Every row needs a name.",
      "2 email: “ana” isn't an email address.",
      "2 answer: “unasked” isn't an answer. Write agreed or declined, or leave it blank.",
      "2 assessment: The book has no assessment called “Chess”.",
      "2 outcome: “maybe” isn't an outcome. Write passed or failed.",
      "2 date: “02/03/2027” hasn't come yet in São Paulo.",
    ]
}

test "a second name for an address is a problem, even if the first row has another" {
  expect reading("name,email,answer\nAna,a@example.com,yes\nAná,A@example.com,").1[1]
    == "3 name: Row 2 has this address with another name, “Ana”."
}

test "a cell can be as long as a form allows, and no longer" {
  for (heading, limit) in [("headline", 120), ("phone", 120), ("private notes", 4_000)] {
    expect problems_in(heading, "ã".repeat(limit)).is_empty()
    expect problems_in(heading, "ã".repeat(limit + 1))
      == ["2 {heading}: Keep this to {limit.with_commas()} characters."]
  }

  (heading, result) = ("assessment,outcome,date,result notes", "coding,passed,2027-01-01")
  expect problems_in(heading, "{result},{"ã".repeat(4_000)}").is_empty()
  expect problems_in(heading, "{result},{"ã".repeat(4_001)}")
    == ["2 result notes: Keep this to 4,000 characters."]

  expect reading("name,email\n{"ã".repeat(100)},a@example.com\n{"ã".repeat(101)},b@example.com").1
    == ["3 name: Keep this to 100 characters."]
}
