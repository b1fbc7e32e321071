import test_tabs { css, wait }
import server/scenarios
import ./entries { as_seen }
import ./main { play }
import ./review { case_seen_by, cast, mark }

test "a reader reports an entry, and a coordinator finds it still accurate"
    with scenarios, test_tabs {
  play(() => {
    (_, cy, kim, _) = cast()
    reader = cy.open_tab("/")
    reader.click("Report Fees as out of date")
    reader.type("What's changed?", "I paid more.")
    reader.click("Send to the coordinators")
    expect reader.is_visible("Reported") and reader.is_visible("Fees")

    office = kim.open_tab("/review")
    expect office.texts(css(".stats dd")) == ["1", "1", "0"]
    office.click("Fees")
    expect office.texts(css(".note")) == ["cy reported this. I paid more."]
    office.click("It's still accurate")
    wait(3s)
    expect office.texts(css(".stats dd")) == ["0", "1", "0"]
    expect reader.is_visible("Fees") and not reader.is_visible("Reported")
  })
}

test "a report isn't dismissed unread, and a mark settles it" with scenarios {
  play(() => {
    (_, cy, kim, id) = cast()
    seen = case_seen_by(kim, id)
    cy.send(Server.responses.report(id, "I paid more."))
    expect kim.send(Server.review.mark_current(seen)) fails e and e.message.contains("changed")
    mark(kim, id)
    expect kim.send(Server.review.one(id)).reports.is_empty()
  })
}

test "only someone else's entry that's on the reader's timeline can be reported" with scenarios {
  play(() => {
    (ann, cy, kim, id) = cast()
    reporting = Server.responses.report(id, "Old.")
    expect ann.send(reporting) fails e and e.kind is :forbidden
    cy.send(reporting)
    ann.send(Server.entries.withdraw(id))
    expect cy.send(reporting) fails e and e.message == "That entry is no longer shared."

    ann.send(Server.entries.delete(as_seen(ann, id)))
    expect kim.send(reporting) fails e and e.message == "That entry is no longer shared."
  })
}
