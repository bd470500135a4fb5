import test_tabs { css }
import server/scenarios { kill, start }
import ./fixtures { add_candidate, invited, record_result, start_book }
import ./main { play }

with scenarios

test "a new age limit changes which passes count, and lasts through a restart" with test_tabs {
  play(() => {
    book = start_book()
    (rita, ana) = (copy book.rita, add_candidate(book, "Ana"))
    record_result(rita, ana, book.screening, :passed, "2025-12-01")
    record_result(rita, ana, book.coding, :passed, "2026-12-01")
    record_result(rita, ana, book.coding, :passed, "2027-01-01")
    record_result(rita, ana, book.design, :failed, "2027-01-01")

    tab = rita.open_tab("/assessments")
    expect tab.is_visible("With that limit, 1 pass counts today.")
    tab.type("Age limit in months", "0")
    tab.click("Set limit")
    expect tab.texts(css(".field-error")) == ["Enter from 1 to 120 months."]
    tab.type("Age limit in months", "15")
    tab.click("Set limit")
    expect tab.is_visible("Results count for 15 months")
    expect tab.is_visible("With that limit, 2 passes count today.")

    kill()
    start([])
    expect rita.send(Server.age_limit.in_force()).months == 15
  })
}

test "an interviewer can't change the age limit" {
  play(() => {
    expect invited("ivo").0.send(Server.age_limit.set(Edit.of(12, 24))) fails e
      and e.kind is :forbidden
  })
}
