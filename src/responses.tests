import test_tabs { css, in_row, wait }
import server/scenarios
import ./entries { as_seen, write }
import ./main { play }
import ./review { case_seen_by, cast, mark }

test "a reader reports an entry, and a coordinator finds it still accurate"
    with scenarios, test_tabs {
  play(() => {
    (_, cy, kim, _) = cast()
    reader = cy.open_tab("/")
    reader.click("Report Fees as out of date")
    reader.type("What's changed?", "I paid more.")
    reader.click("Send to the coordinators")
    expect reader.is_visible("Reported") and reader.is_visible("Fees")

    office = kim.open_tab("/review")
    expect office.texts(css(".stats dd")) == ["1", "1", "0"]
    office.click("Fees")
    expect office.texts(css(".note")) == ["cy reported this. I paid more."]
    office.click("It's still accurate")
    wait(3s)
    expect office.texts(css(".stats dd")) == ["0", "1", "0"]
    expect reader.is_visible("Fees") and not reader.is_visible("Reported")
  })
}

test "a report isn't dismissed unread, and a mark settles it" with scenarios {
  play(() => {
    (_, cy, kim, id) = cast()
    seen = case_seen_by(kim, id)
    cy.send(Server.responses.report(id, "I paid more."))
    expect kim.send(Server.review.mark_current(seen)) fails e and e.message.contains("changed")
    mark(kim, id)
    expect kim.send(Server.review.one(id)).reports.is_empty()
  })
}

test "only someone else's entry that's on the reader's timeline takes a response" with scenarios {
  play(() => {
    (ann, cy, kim, id) = cast()
    response = each(Server.responses.report(id, "Old."), Server.responses.set_helped(id, true))
    expect ann.send(response) fails e and e.kind is :forbidden
    cy.send(response)
    ann.send(Server.entries.withdraw(id))
    expect cy.send(response) fails e and e.message == "That entry is no longer shared."

    ann.send(Server.entries.delete(as_seen(ann, id)))
    expect kim.send(response) fails e and e.message == "That entry is no longer shared."
  })
}

test "each reader's thanks count once, and find the entry again" with scenarios, test_tabs {
  play(() => {
    (ann, cy, kim, id) = cast()
    _ = write(ann, "2026-02-07", "Photos")
    for _ in 0..2 { kim.send(Server.responses.set_helped(id, true)) }

    reader = cy.open_tab("/timeline")
    reader.click(in_row("Fees", "This helped · 1"))
    expect reader.texts(css(".helped")) == ["This helped · 2", "This helped"]
    expect ann.open_tab("/diary").texts(css(".badge.success")) == ["Helped 2 people"]

    reader.click("Only those that helped me")
    expect reader.texts(css("h3")) == ["Fees"]
    reader.click("This helped · 2")
    expect reader.texts(css("h3")).is_empty()
  })
}

// ## A report that's being typed

test "a report outlasts its card being pushed off Today" with scenarios, test_tabs {
  play(() => {
    (ann, cy, kim, id) = cast()
    for day in ["07", "08", "09"] { _ = write(ann, "2026-02-{day}", day) }
    tab = cy.open_tab("/")
    expect tab.texts(css(".present h3")) == ["Fees", "07", "08", "09"]
    tab.click("Report Fees as out of date")
    tab.type("What's changed?", "The fee is now 155")

    _ = write(ann, "2026-02-10", "10")
    wait(10s)
    expect tab.texts(css(".present h3")) == ["07", "08", "09", "10"]
    expect tab.value("What's changed?") == "The fee is now 155"
    tab.click("Send to the coordinators")
    expect not tab.is_visible("What's changed?")
    expect kim.open_tab("/review/{id}").texts(css(".note"))
      == ["cy reported this. The fee is now 155"]
  })
}
