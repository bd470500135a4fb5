// Importing a sheet again, after its results have been corrected or deleted.
import calls { Edit, Seen }
import server/scenarios { kill, start, stored_rows }
import ./assessments
import ./fixtures {
  Book, add_assessment, candidate_id_of, erase_entry, import_file, import_header, latest_result,
  previewed, record_result, rename_coding, results_of, set_address, start_book, suggested, taken,
}
import ./imports { Imported }
import ./main { play }
import ./results

with scenarios

const olgas_file = "{import_header}\nOlga,olga@example.com,,Coding,passed,01/12/2026"
const longer_file = "{olgas_file}\nOtto,otto@example.com,,Coding,passed,02/12/2026"

fn delete_latest(book: Book, name: Str) {
  book.rita.send(
    Server.results.delete(Seen.of(latest_result(book.rita, candidate_id_of(book, name))))
  )
}

// It's listed first, since the list is by name.
fn delete_chess(book: Book) {
  chess = copy book.rita.send(Server.assessments.list())[0]
  book.rita.send(Server.assessments.delete(Seen.of(chess)))
}

test "a sheet doesn't bring back a pass that was corrected or deleted, until its person is erased" {
  play(() => {
    book = start_book(needs: [:coding])
    rita = copy book.rita
    _ = import_file(rita, olgas_file)
    pass = latest_result(rita, candidate_id_of(book, "Olga"))
    correction = Edit.of(pass.details, taken(book.coding, :passed, "2025-12-01"))
    _ = rita.send(Server.results.update(pass.candidate_id, pass.id, correction))
    kill()
    start([])
    expect previewed(book, longer_file)
      == ["Olga: Olga", "Otto: new", "1 to add", "2 imported_before"]
    _ = import_file(rita, longer_file)
    expect results_of(book, "Olga") == ["Coding passed 2025-12-01"]
    expect suggested(book, book.backend) == ["Otto 0", "Olga 1"]

    delete_latest(book, "Otto")
    expect previewed(book, longer_file)[2..]
      == ["0 to add", "2 imported_before", "3 imported_before"]
    _ = import_file(rita, longer_file)
    expect suggested(book, book.backend) == ["Olga 1", "Otto 1"]
    record_result(rita, candidate_id_of(book, "Otto"), book.coding, :passed, "2026-12-02")
    expect suggested(book, book.backend) == ["Otto 0", "Olga 1"]

    erase_entry(book, candidate_id_of(book, "Olga"))
    expect stored_rows("imported_results").size == 1
    expect previewed(book, longer_file) == ["Olga: new", "Otto: Otto", "1 to add", "3 in_the_book"]
    _ = import_file(rita, longer_file)
    expect results_of(book, "Olga") == ["Coding passed 2026-12-01"]
  })
}

test "an assessment can be deleted once its one imported result has been" {
  play(() => {
    book = start_book()
    _ = add_assessment(book.rita, "Chess", 5)
    _ = import_file(book.rita, olgas_file.replace("Coding", "Chess"))
    delete_latest(book, "Olga")
    delete_chess(book)
    expect stored_rows("imported_results").is_empty()
    expect book.rita.send(Server.assessments.list()).map(it => copy it.id)
      == [book.coding, book.design, book.screening]
  })
}

test "what was imported is still remembered once its assessment is renamed, for that outcome alone" {
  play(() => {
    book = start_book(needs: [:coding])
    _ = import_file(book.rita, olgas_file)
    delete_latest(book, "Olga")
    rename_coding(book, "Pairing")
    expect previewed(book, olgas_file)
      == ["2 assessment: The book has no assessment called “Coding”."]
    renamed = olgas_file.replace("Coding", "Pairing")
    expect previewed(book, renamed) == ["Olga: Olga", "0 to add", "2 imported_before"]
    expect previewed(book, renamed.replace("passed", "failed")) == ["Olga: Olga", "1 to add"]
  })
}

// ## The limits that README.md gives

test "a deleted pass comes back on a second entry, if its person's address was changed" {
  play(() => {
    book = start_book(needs: [:coding])
    _ = import_file(book.rita, olgas_file)
    delete_latest(book, "Olga")
    first = candidate_id_of(book, "Olga")
    set_address(book, first, "olga2@example.com")
    expect import_file(book.rita, olgas_file) == Imported { people: 1, answers: 0, results: 1 }
    expect suggested(book, book.backend) == ["Olga 0", "Olga 1"]
    expect book.rita.send(Server.results.of_candidate(first)).is_empty()
  })
}

test "a deleted pass comes back if its assessment was deleted and added again" {
  play(() => {
    book = start_book(needs: [:coding])
    file = "{import_header}\nOtto,otto@example.com,,Chess,passed,02/12/2026"
    _ = add_assessment(book.rita, "Chess", 5)
    _ = import_file(book.rita, file)
    delete_latest(book, "Otto")
    delete_chess(book)
    _ = add_assessment(book.rita, "Chess", 5)
    expect import_file(book.rita, file) == Imported { people: 0, answers: 0, results: 1 }
    expect results_of(book, "Otto") == ["Chess passed 2026-12-02"]
  })
}
