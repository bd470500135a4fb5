import calls { Seen }
import tasks
import server/scenarios { kill, start, stored_rows, wait }
import ./fixtures {
  Book, add_candidate, candidate_id_of, candidate_names, csv_file, day, erase_after_declining,
  faulty_file, import_file, import_header, invited, note_answer, previewed, private_file, reachable,
  record_result, results_of, saved_rows, seal_of, set_address, sound_file, start_book, suggested,
  taken,
}
import ./main { play }
import ./consent
import ./candidates
import ./suggestions

with scenarios

test "a preview says who is new, and whose answer changes, and saves nothing" {
  play(() => {
    book = start_book()
    expect previewed(book, sound_file)
      == ["Maria Souza: new, agreed", "João Lima: new, declined", "Bia Reis: new", "4 to add"]
    expect book.rita.send(Server.candidates.list()).is_empty()
  })
}

test "a preview skips an address that was edited off a declined entry, as it does an erased one" {
  play(() => {
    book = start_book()
    erase_after_declining(book, "joao@example.com")
    bia = add_candidate(book, "Bia", address: "bia@example.com")
    note_answer(book, bia, :declined)
    set_address(book, bia, "")
    skipped = [4, 5, 6].map(row => "{row} remembered_address")
    expect previewed(book, sound_file) == ["Maria Souza: new, agreed", "2 to add"] + skipped

    // An entry that has a remembered address is in the book like any other.
    _ = add_candidate(book, "J. Lima", address: "joao@example.com")
    expect previewed(book, sound_file)
      == ["Maria Souza: new, agreed", "João Lima: J. Lima", "3 to add", "6 remembered_address"]
  })
}

test "a preview gives the reason for each result that it skips" {
  play(() => {
    (book, (ann, _)) = (start_book(), invited("ann"))
    maria = add_candidate(book, "Maria", address: "maria@example.com")
    record_result(ann, maria, book.coding, :passed, "2027-01-01")
    record_result(ann, maria, book.coding, :failed, "2027-01-02")
    results = [
      "passed,2027-01-01",
      "passed,2027-01-02",
      "passed,2027-01-03",
      "failed,2027-01-03",
      "failed,03/01/2027",
    ]

    file = import_header + results.map(it => "\nMaria,maria@example.com,,Coding,{it}").join("")
    expect previewed(book, file) == [
      "Maria: Maria",
      "1 to add",
      "2 in_the_book",
      "3 failure_that_day",
      "4 failure_that_day",
      "6 in_an_earlier_row",
    ]
  })
}

test "one preview lists a problem for each faulty row" {
  play(() => {
    book = start_book()
    expect previewed(book, faulty_file) == [
      "3 email: Every row needs an email address.",
      "4 assessment: The book has no assessment called “Chess”.",
      "5 date: “02/03/2027” hasn't come yet in São Paulo.",
      "6 date: “31/02/2026” isn't a date. Write it as 2026-03-31 or 31/03/2026, day first.",
      "7 date: A result needs a date.",
      "8 name: Row 2 has this address with another name, “Maria Souza”.",
    ]

    expect previewed(book, sound_file.replace("answer", "anwser"))
      == ["1 anwser: An import has no such column."]
  })
}

test "the first 100 problems are listed in the order of their rows, and the rest are counted" {
  play(() => {
    book = start_book()
    fifty_pairs = "name,email" + "\nAna,\nBo,bo@example.com,stray".repeat(50)
    listed = previewed(book, fifty_pairs)
    expect listed.map(it => it.cut(' ').0.to_int()) == List.filled_by(100, i => some(i + 2))
    expect previewed(book, fifty_pairs + "\nCy,\n,di@example.com") == listed + ["2 more"]
  })
}

// ## Saving

fn expect_sound_file_is_imported(book: Book) {
  shortlist = book.rita.send(Server.suggestions.for_opening(book.backend, 1)) else never
  expect suggested(book, book.backend) == ["Maria Souza 0", "Bia Reis 2"]
  expect shortlist.suggestions.map(it => it.has_agreed) == [true, false]
  expect results_of(book, "Maria Souza")
    == ["Coding passed 2027-02-03", "Screening passed 2026-11-05"]
  answer = private_file(book, candidate_id_of(book, "João Lima")).answer
  expect answer.consent is :declined and answer.noted_on == day("2027-03-01")
}

test "a file is saved as the recruiter's, in its order, and importing it again changes nothing" {
  play(() => {
    (book, (ann, _)) = (start_book(needs: [:screening, :coding]), invited("ann"))
    file = each("", "\u{feff}") + sound_file
    expect import_file(book.rita, file) == Imported { people: 3, answers: 2, results: 4 }
    kill()
    start([])
    expect_sound_file_is_imported(book)
    newest = book.rita.send(Server.results.my_newest())
    expect newest.map(it => "{it.shown.details.held_on}")
      == ["2026-02-28", "2027-01-10", "2027-02-03", "2026-11-05"]
    for listed in newest {
      shown = listed.shown
      change = calls.Edit.of(shown.details, shown.details)
      expect ann.send(Server.results.update(shown.candidate_id, shown.id, change)) fails e
        and e.kind is :forbidden
    }

    known = ["Maria Souza", "João Lima", "Bia Reis"].map(name => "{name}: {name}")
    expect previewed(book, file)
      == known + ["0 to add"] + [2, 3, 4, 6].map(row => "{row} in_the_book")
    before = saved_rows()
    expect import_file(book.rita, file) == Imported { people: 0, answers: 0, results: 0 }
    expect saved_rows() == before
  })
}

test "a file from Excel in Brazil is imported with its accents and its notes whole" {
  play(() => {
    book = start_book(needs: [:screening, :coding])
    text = [
      "Email;name;answer;assessment;outcome;date;result notes",
      "maria@example.com;Maria Souza;agreed;Screening;passed;2026-11-05;\"Calm; quick\nHire\"",
      "MARIA@example.com;Maria Souza;;coding;Passed;03/02/2027;",
      "joao@example.com;João Lima;agreed;Coding;passed;2027-01-10;",
      "joao@example.com;João Lima;declined;;;;",
      "bia@example.com;Bia Reis;;Screening;passed;28/02/2026;",
      ";;;;;;\r\n",
    ].join("\r\n")

    file = text.bytes.replace("ã", [0xe3])
    expect previewed(book, file.replace("passed;28", "maybe;28"))
      == ["6 outcome: “maybe” isn't an outcome. Write passed or failed."]
    expect import_file(book.rita, file) == Imported { people: 3, answers: 2, results: 4 }
    expect_sound_file_is_imported(book)
    expect book.rita.send(Server.results.my_newest())[3].shown.details.notes == "Calm; quick\nHire"
  })
}

test "someone new gets the file's details, and someone in the book keeps their own" {
  play(() => {
    book = start_book()
    ana = book.rita.send(Server.candidates.add(reachable("Ana", "ana@example.com")))
    before = private_file(book, ana)
    _ = import_file(book.rita, """
      name,email,headline,phone,private notes
      Ana Lima,ana@example.com,Designer,11,Moved
      Bo,bo@example.com,Engineer,22,Call late
      """)

    expect private_file(book, ana) == before
    bo = private_file(book, candidate_id_of(book, "Bo")).details
    expect [bo.headline[..], bo.phone, bo.notes] == ["Engineer", "22", "Call late"]
    expect bo.email == Email.read("bo@example.com")
  })
}

test "an old sheet undoes no refusal, and doesn't bring back someone who declined and was erased" {
  play(() => {
    book = start_book(needs: [:screening, :coding])
    maria = book.rita.send(Server.candidates.add(reachable("Maria S.", "maria@example.com")))
    note_answer(book, maria, :declined)
    erase_after_declining(book, "joao@example.com")
    before = private_file(book, maria)
    wait(24h)
    expect previewed(book, sound_file) == [
      "Maria Souza: Maria S.",
      "Bia Reis: new",
      "3 to add",
      "4 remembered_address",
      "5 remembered_address",
    ]

    expect import_file(book.rita, sound_file) == Imported { people: 1, answers: 0, results: 3 }
    expect private_file(book, maria) == before and results_of(book, "Maria S.").size == 2
    expect candidate_names(book) == ["Maria S.", "Bia Reis"]
    expect suggested(book, book.backend) == ["Bia Reis 2"]
    joao = add_candidate(book, "João", address: "joao@example.com")
    expect private_file(book, joao).answer.consent is :declined
  })
}

test "of a pass and a failure on one day, only the failure is saved, in either order" {
  play(() => {
    book = start_book(needs: [:screening, :coding])
    lines = ["passed", "failed"].map(it => "\nMaria,maria@example.com,,Coding,{it},2027-02-03")
    _ = import_file(book.rita, import_header + each(lines[0] + lines[1], lines[1] + lines[0]))
    expect results_of(book, "Maria") == ["Coding failed 2027-02-03"]
    expect suggested(book, book.backend) == ["Maria 2"]
  })
}

test "a pass doesn't replace a failure that was recorded by hand for its day" {
  play(() => {
    book = start_book(needs: [:screening, :coding])
    maria = add_candidate(book, "Maria", address: "maria@example.com")
    record_result(book.rita, maria, book.screening, :failed, "2026-11-05")
    expect previewed(book, sound_file).last() == "2 failure_that_day"
    _ = import_file(book.rita, sound_file)
    expect private_file(book, maria).answer.consent is :agreed
    expect suggested(book, book.backend)[0] == "Maria 1"
    _ = import_file(
      book.rita,
      "{import_header}\nMaria,maria@example.com,,Screening,passed,2026-11-06",
    )
    expect suggested(book, book.backend)[0] == "Maria 0"
  })
}

test "going over the recruiter's 100 results is a problem, and skipped ones don't count" {
  set_time_limit(2m)
  play(() => {
    (book, (ann, _)) = (start_book(), invited("ann"))
    maria = add_candidate(book, "Maria", address: "maria@example.com")
    record_result(ann, maria, book.coding, :passed, "2026-06-01")
    for _ in 0..98 {
      record_result(book.rita, maria, book.coding, :passed, "2026-06-01")
    }

    seal = seal_of(book.rita, sound_file)
    if each(false, true) {
      expect import_file(book.rita, sound_file).results == 4
      expect previewed(book, sound_file).has("0 to add")
      return
    }

    record_result(book.rita, maria, book.coding, :passed, "2026-06-01")
    expect previewed(book, sound_file) == [
      "3 assessment: You can have at most 100 results for one candidate, and this is over that.",
    ]
    expect book.rita.send(Server.imports.save(csv_file(sound_file), seal)) fails e
      and e.code == "preview_changed"
    expect candidate_names(book) == ["Maria"]
  })
}

test "a preview's seal saves no other file, even one with the same preview" {
  play(() => {
    book = start_book()
    other = csv_file(each(sound_file.replace("2026-11-05", "2026-11-06"), Text(faulty_file)))
    expect book.rita.send(Server.imports.save(other, seal_of(book.rita, sound_file))) fails e
      and e.code == "preview_changed"
    expect candidate_names(book).is_empty()
  })
}

test "an interviewer gets the same refusal for any file, whoever is in the book" {
  play(() => {
    (book, (ann, _)) = (start_book(), invited("ann"))
    if each(false, true) { _ = import_file(book.rita, sound_file) }
    (file, seal) = (csv_file(each(sound_file, faulty_file, "")), seal_of(book.rita, sound_file))
    refusal = "Only the recruiter can do that."
    expect ann.send(Server.imports.preview(file)) fails e and e.message == refusal
    expect ann.send(Server.imports.save(file, seal)) fails e and e.message == refusal
  })
}

test "an import that races another, a failure and a refusal is saved at most once, and hides neither" {
  set_time_limit(2m)
  play(() => {
    (book, (ann, _)) = (start_book(), invited("ann"))
    maria = add_candidate(book, "Maria", address: "maria@example.com")
    saving = Server.imports.save(csv_file(sound_file), seal_of(book.rita, sound_file))
    failing = Server.results.record(maria, taken(book.screening, :failed, "2026-11-05"))
    declining = Server.consent.note(Seen.of(private_file(book, maria).answer), :declined)
    simulate(only: [], () => {
      replies = tasks.map_index(4, i => match i {
        0 => book.rita.post_call(failing)
        1 => book.rita.post_call(declining)
        else => book.rita.post_call(saving)
      })

      saves = replies[2..].count(reply => reply.status() == 200)
      expect saves <= 1 and replies[..2].all(reply => reply.status() == 200)
      expect candidate_names(book).size == 1 + 2 * saves
        and stored_rows("results").size == 1 + 4 * saves
    })

    expect private_file(book, maria).answer.consent is :declined
    listed = ann.send(Server.candidates.list())
    expect not listed[0].can_skip.has("Screening")
  })
}
