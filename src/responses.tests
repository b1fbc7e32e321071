import test_tabs { css, in_row, wait }
import server/scenarios { stored_rows }
import ./entries
import ./main { play }
import ./review
import ./support/diaries { as_seen, case_seen_by, mark, mover, set_dates, write }
import ./support/fixtures { ann_cy_kim_and_fees, ann_dates, cy_dates }

test "a reader reports an entry, and a coordinator finds it still accurate"
    with scenarios, test_tabs {
  play(() => {
    (_, cy, kim, _) = ann_cy_kim_and_fees()
    reader = cy.open_tab("/")
    reader.click("Report Fees as out of date")
    reader.type("What's changed?", "I paid more.")
    reader.click("Send to the coordinators")
    expect reader.is_visible("Reported") and reader.is_visible("Fees")

    office = kim.open_tab("/review")
    expect office.texts(css(".stats dd")) == ["1", "1", "0"]
    office.click("Fees")
    expect office.texts(css(".note")) == ["cy reported this. I paid more."]
    office.click("It's still accurate")
    wait(3s)
    expect office.texts(css(".stats dd")) == ["0", "1", "0"]
    expect reader.is_visible("Fees") and not reader.is_visible("Reported")
  })
}

test "one reader's report doesn't show to another, who can send their own"
    with scenarios, test_tabs {
  play(() => {
    (_, cy, kim, id) = ann_cy_kim_and_fees()
    other = mover("bo", cy_dates, :waiting).open_tab("/")
    card_before = other.texts(css("article"))
    cy.send(Server.responses.report(id, "I paid more."))
    wait(3s)
    expect cy.open_tab("/").is_visible("Reported")
    expect other.texts(css("article")) == card_before
      and other.has_text(css("article"), "Out of date?")

    other.click("Report Fees as out of date")
    other.type("What's changed?", "So did I.")
    other.click("Send to the coordinators")
    expect kim.open_tab("/review/{id}").texts(css(".note")).sorted()
      == ["bo reported this. So did I.", "cy reported this. I paid more."]
  })
}

test "a reader's second report replaces their first" with scenarios, test_tabs {
  play(() => {
    (_, cy, kim, id) = ann_cy_kim_and_fees()
    tabs = [cy.open_tab("/"), cy.open_tab("/")]
    for tab in tabs { tab.click("Report Fees as out of date") }
    for i, note in ["First", "Second"] {
      tabs[i].type("What's changed?", note)
      tabs[i].click("Send to the coordinators")
    }

    expect kim.open_tab("/review/{id}").texts(css(".note")) == ["cy reported this. Second"]
  })
}

test "a report isn't dismissed unread, and a mark settles it" with scenarios {
  play(() => {
    (_, cy, kim, id) = ann_cy_kim_and_fees()
    seen = case_seen_by(kim, id)
    cy.send(Server.responses.report(id, "I paid more."))
    expect kim.send(Server.review.mark_current(seen)) fails e and e.message.contains("changed")
    mark(kim, id)
    expect kim.send(Server.review.one(id)).reports.is_empty()
  })
}

test "only someone else's entry that's on the reader's timeline takes a response" with scenarios {
  play(() => {
    (ann, cy, kim, id) = ann_cy_kim_and_fees()
    response = each(Server.responses.report(id, "Old."), Server.responses.set_helped(id, true))
    expect ann.send(response) fails e and e.kind is :forbidden
    cy.send(response)
    ann.send(Server.entries.withdraw(id))
    expect cy.send(response) fails e and e.message == "That entry is no longer shared."

    ann.send(Server.entries.delete(as_seen(ann, id)))
    expect kim.send(response) fails e and e.message == "That entry is no longer shared."
  })
}

test "each reader's thanks count once, and find the entry again" with scenarios, test_tabs {
  play(() => {
    (ann, cy, kim, id) = ann_cy_kim_and_fees()
    _ = write(ann, "Photos", "2026-01-28")
    for _ in 0..2 { kim.send(Server.responses.set_helped(id, true)) }

    reader = cy.open_tab("/timeline")
    reader.click(in_row("Fees", "This helped · 1"))
    expect reader.texts(css(".helped")) == ["This helped · 2", "This helped"]
    expect ann.open_tab("/diary").texts(css(".badge.success")) == ["Helped 2 people"]

    reader.click("Only those that helped me")
    expect reader.texts(css("h3")) == ["Fees"]
    reader.click("This helped · 2")
    expect reader.texts(css("h3")).is_empty()
  })
}

// ## A report that's being typed

test "a report outlasts its card being pushed off Today" with scenarios, test_tabs {
  play(() => {
    (ann, cy, kim, id) = ann_cy_kim_and_fees()
    for day in ["28", "29", "30"] { _ = write(ann, day, "2026-01-{day}") }
    tab = cy.open_tab("/")
    expect tab.texts(css(".present h3")) == ["Fees", "28", "29", "30"]
    tab.click("Report Fees as out of date")
    tab.type("What's changed?", "The fee is now 155")

    _ = write(ann, "31", "2026-01-31")
    wait(10s)
    expect tab.texts(css(".present h3")) == ["28", "29", "30", "31"]
    expect tab.value("What's changed?") == "The fee is now 155"
    tab.click("Send to the coordinators")
    expect not tab.is_visible("What's changed?")
    expect kim.open_tab("/review/{id}").texts(css(".note"))
      == ["cy reported this. The fee is now 155"]
  })
}

// If it's her only entry, Ann's whole page goes with it.
test "on every screen, a report stays open whatever becomes of its card" with scenarios, test_tabs {
  screen = each("Today", "Timeline", "Ann's page", "its own")
  fate = each("withdrawn", "marked", "deleted", "shared again", "moved to another stage")
  is_only_entry = each(true, false)
  play(() => {
    (ann, cy, kim, id) = ann_cy_kim_and_fees()
    if not is_only_entry { _ = write(ann, "Photos", "2026-01-28") }
    tab = cy.open_tab(if screen == "Timeline" { "/timeline" } else { "/" })
    if screen == "Ann's page" { tab.click(in_row("Fees", "ann")) }
    if screen == "its own" { tab.visit("/entries/{id}") }
    tab.click("Report Fees as out of date")
    tab.type("What's changed?", "I paid more.")

    match fate {
      "withdrawn" | "shared again" => ann.send(Server.entries.withdraw(id))
      "marked" => mark(kim, id)
      "deleted" => ann.send(Server.entries.delete(as_seen(ann, id)))
      else => set_dates(ann, ann_dates.replace("01-25", "02-20"), :living)
    }

    wait(10s)
    if fate == "shared again" { ann.send(Server.entries.share(as_seen(ann, id))) }
    wait(10s)
    expect tab.value("What's changed?") == "I paid more."

    tab.click("Send to the coordinators")
    if fate is "shared again" | "moved to another stage" {
      expect tab.is_visible("Thank you. A coordinator will take a look.")
      expect kim.send(Server.review.one(id)).reports.map(it => it.note) == ["I paid more."]
    } else {
      expect tab.has_text(css("dialog"), "That entry is no longer shared.")
      expect tab.value("What's changed?") == "I paid more." and stored_rows("reports").is_empty()
    }
  })
}

test "a report that's canceled, or left by going back, isn't carried to another card"
    with scenarios, test_tabs {
  goes_back = each(false, true)
  play(() => {
    (ann, cy, _, _) = ann_cy_kim_and_fees()
    _ = write(ann, "Photos", "2026-01-28")
    tab = cy.open_tab("/")
    tab.click("Timeline")
    tab.click("Report Fees as out of date")
    tab.type("What's changed?", "I paid more.")
    if goes_back { tab.back() } else { tab.click("Cancel") }
    expect not tab.is_visible("What's changed?")
    tab.click("Report Photos as out of date")
    expect tab.has_text(css("dialog"), "“Photos”") and tab.value("What's changed?") == ""
  })
}
