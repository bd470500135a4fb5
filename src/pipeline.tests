import calls { Seen }
import server/scenarios
import ./fixtures { add_candidate, add_opening, note_answer, start_book }
import ./main { play }
import ./openings
import ./people { invited }
import ./suggestions { suggested }

with scenarios

test "someone who is in an opening, or was stopped, is only suggested for the others" {
  play(() => {
    book = start_book()
    (ana, support) =
      (add_candidate(book, "Ana"), add_opening(book.rita, "Support", [book.screening]))
    book.rita.send(Server.pipeline.pick_up(ana, book.backend))
    if each(false, true) { book.rita.send(Server.pipeline.stop(ana, book.backend)) }
    expect suggested(book, book.backend).is_empty() and suggested(book, support) == ["Ana 1"]
    expect book.rita.send(Server.pipeline.of_opening(support)).is_empty()
  })
}

test "someone who declined can't be picked up or resumed, until they agree again" {
  play(() => {
    book = start_book()
    ana = add_candidate(book, "Ana")
    picking_up = Server.pipeline.pick_up(ana, book.backend)
    if each(false, true) {
      book.rita.send(picking_up)
      book.rita.send(Server.pipeline.stop(ana, book.backend))
    }

    note_answer(book, ana, :declined)
    expect book.rita.send(picking_up) fails e and e.message == "Ana has declined further contact."
    note_answer(book, ana, :agreed)
    book.rita.send(picking_up)
  })
}

test "only the recruiter picks someone up, and only for an opening that's open" {
  play(() => {
    (book, (ivo, _)) = (start_book(), invited("ivo"))
    ana = add_candidate(book, "Ana")
    picking_up = Server.pipeline.pick_up(ana, book.backend)
    expect ivo.send(picking_up) fails e and e.kind is :forbidden
    expect ivo.send(Server.pipeline.stop(ana, book.backend)) fails e and e.kind is :forbidden

    seen = Seen.of(book.rita.send(Server.openings.one(book.backend)))
    book.rita.send(Server.openings.set_open(seen, false))
    expect book.rita.send(picking_up) fails e and e.message == "That opening has been closed."
    expect suggested(book, book.backend).is_empty()
  })
}
