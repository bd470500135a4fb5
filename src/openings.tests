import test_tabs { css, role }
import server/scenarios
import ./fixtures { add_candidate, add_opening, invited, start_book, terms }
import ./main { play }
import ./pipeline
import ./assessments
import ./offers

with scenarios

test "the recruiter adds an opening, and changes which assessments it needs" with test_tabs {
  play(() => {
    tab = start_book().rita.open_tab("/")
    tab.click("New opening")
    tab.type("Job title", "Mobile")
    tab.click("Save")
    expect tab.has_text(css("dialog"), "Pick at least one assessment, and none twice.")
    for name in ["Screening", "Design", "Coding"] {
      tab.type("Pick an assessment", name[..3])
      tab.click(role(:option, name: name))
    }

    tab.click("Save")
    expect tab.texts(css(".needs li")) == ["Screening", "Design", "Coding"]
    expect tab.is_visible("Opened Mar 1, 2027 · 3 assessments · 3 h from start to finish")

    tab.click("Edit opening")
    tab.click("Remove Design")
    tab.click("Save")
    expect tab.texts(css(".needs li")) == ["Screening", "Coding"]
    expect tab.is_visible("Opened Mar 1, 2027 · 2 assessments · 2 h from start to finish")
  })
}

test "a closed opening is listed apart, until it's reopened" with test_tabs {
  play(() => {
    tab = start_book().rita.open_tab("/")
    tab.click("Backend")
    tab.click("Close opening")
    tab.click("Openings")
    expect tab.is_visible("Nothing is open right now.")
    expect tab.texts(css(".closed-openings a")) == ["Backend"]
    tab.click("Backend")
    tab.click("Reopen")
    tab.click("Openings")
    expect tab.texts(css(".opening-cards h2")) == ["Backend"] and not tab.is_visible("Closed")
  })
}

test "an opening's assessments have to exist, and can't be deleted from under it" {
  play(() => {
    rita = start_book().rita
    expect add_opening(rita, "Mobile", ["made-up"]) fails e and e.message.contains("been deleted")
    coding = copy rita.send(Server.assessments.list())[0]
    expect rita.send(Server.assessments.delete(Seen.of(coding))) fails e
      and e.message == "The opening “Backend” needs this assessment."
  })
}

test "an interviewer reads an opening, but can't change it" with test_tabs {
  play(() => {
    (book, (ivo, _)) = (start_book(), invited("ivo"))
    tab = ivo.open_tab("/openings/{book.backend}")
    expect tab.is_visible("Backend") and tab.texts(css("main button")) == ["Download"]
    seen = Seen.of(ivo.send(Server.openings.one(book.backend)))
    expect ivo.send(Server.openings.set_open(seen, false)) fails e and e.kind is :forbidden
    expect add_opening(ivo, "Mobile", [book.coding]) fails e and e.kind is :forbidden
  })
}

test "an opening can be deleted until someone is in it, or has an offer for it" with test_tabs {
  play(() => {
    book = start_book()
    (rita, ana) = (copy book.rita, add_candidate(book, "Ana"))
    if each(false, true) {
      rita.send(Server.pipeline.pick_up(ana, book.backend))
    } else {
      rita.send(Server.offers.record(ana, book.backend, terms(:pending)))
    }

    seen = Seen.of(rita.send(Server.openings.one(book.backend)))
    expect rita.send(Server.openings.delete(seen)) fails e and e.message.contains("has to stay")

    tab = rita.open_tab("/openings/{add_opening(rita, "Mistake", [book.coding])}")
    tab.click("Delete…")
    tab.click("Delete")
    expect tab.texts(css(".opening-cards h2")) == ["Backend"]
  })
}

test "the recruiter puts an opening's assessments in another order" with test_tabs {
  play(() => {
    book = start_book()
    tab = book.rita.open_tab("/openings/{book.backend}")
    tab.click("Edit opening")
    tab.focus(css("dialog li:first-child button:not([data-tip])"))
    for key in ["space", "down", "space"] { tab.press(key) }
    tab.click("Save")
    expect tab.texts(css(".needs li")) == ["Coding", "Screening", "Design"]
  })
}
