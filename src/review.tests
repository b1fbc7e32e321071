import test_tabs { css, wait }
import extra/data_table { Query }
import server/scenarios { kill, start }
import ./entries
import ./main { play }
import ./responses
import ./review_list
import ./today
import ./support/accounts { invited, signed_in }
import ./support/diaries {
  as_seen, case_seen_by, mark, mover, revise, set_dates, timeline_for, titles_in_review, write,
}
import ./support/fixtures { ann_cy_kim_and_fees, ann_dates, cy_dates }

test "an outdated entry leaves everyone's timeline but its writer's" with scenarios {
  play(() => {
    (ann, cy, kim, id) = ann_cy_kim_and_fees()
    set_dates(kim, cy_dates, :waiting)
    mark(kim, id)
    kill()
    start([])
    expect timeline_for(cy).is_empty() and timeline_for(kim).is_empty()
    expect cy.send(Server.today.reading())?.present.size == 0
    expect timeline_for(ann) == ["2026-01-27 Fees"]

    kim.send(Server.review.mark_current(case_seen_by(kim, id)))
    expect timeline_for(cy) == ["2027-02-15 Fees"]
    expect cy.send(Server.today.reading())?.present.size == 1
  })
}

test "a writer can't lift a mark by editing or sharing again" with scenarios {
  play(() => {
    (ann, cy, kim, id) = ann_cy_kim_and_fees()
    mark(kim, id)
    ann.send(Server.entries.withdraw(id))
    ann.send(Server.entries.share(as_seen(ann, id)))
    revise(ann, id, it => { it.title = "Fees" })
    expect kim.send(Server.review.one(id)).status is :outdated
    revise(ann, id, it => { it.title = "Fees, corrected" })
    expect kim.send(Server.review.one(id)).status is :revised and timeline_for(cy).is_empty()

    mark(kim, id, "Still the old fee.")
    expect kim.send(Server.review.one(id)).status is :outdated
    ann.send(Server.entries.delete(as_seen(ann, id)))
    expect titles_in_review(kim).is_empty()
  })
}

test "a mover can't review, even their own entry" with scenarios {
  play(() => {
    (ann, cy, kim, id) = ann_cy_kim_and_fees()
    seen = case_seen_by(kim, id)
    for who in [ann, cy] {
      expect titles_in_review(who) fails e and e.kind is :forbidden
      expect who.send(Server.review.mark_outdated(seen, "No.")) fails e and e.kind is :forbidden
      expect who.send(Server.review.mark_current(seen)) fails e and e.kind is :forbidden
    }
  })
}

test "a coordinator can't read or mark an entry once it's withdrawn" with scenarios {
  play(() => {
    (ann, _, kim, id) = ann_cy_kim_and_fees()
    seen = case_seen_by(kim, id)
    ann.send(Server.entries.withdraw(id))
    expect titles_in_review(kim).is_empty()
    expect kim.send(Server.review.one(id)) fails e and e.kind is :not_found
    expect kim.send(Server.review.mark_outdated(seen, "Old.")) fails e and e.kind is :not_found
  })
}

test "a coordinator can't decide on words that they haven't seen" with scenarios {
  play(() => {
    (ann, cy, kim, id) = ann_cy_kim_and_fees()
    mark(kim, id)
    revise(ann, id, it => { it.title = "Fees, corrected" })
    seen = case_seen_by(kim, id)
    revise(ann, id, it => { it.title = "Fees, wrong again" })
    expect kim.send(Server.review.mark_current(seen)) fails e and e.message.contains("changed")
    expect timeline_for(cy).is_empty()
  })
}

test "a coordinator's own entry is left to other staff" with scenarios, test_tabs {
  play(() => {
    (kim, admin) = (invited("kim", :coordinator).0, signed_in("admin"))
    set_dates(kim, ann_dates, :living)
    id = write(kim, "Fees", "2026-01-27")
    _ = write(mover("ann", ann_dates, :living), "Photos", "2026-01-05")
    cy = mover("cy", cy_dates, :waiting)
    cy.send(Server.responses.report(id, "I paid more."))

    (kims, admins) = (kim.open_tab("/review"), admin.open_tab("/review"))
    expect kims.texts(css("tbody a")) == ["Photos"]
    expect kims.texts(css(".stats dd")) == ["0", "1", "0"]
    expect admins.texts(css("tbody a")) == ["Fees", "Photos"]
    expect admins.texts(css(".stats dd")) == ["1", "2", "0"]
    admins.click("Fees")
    expect admins.texts(css(".note")) == ["cy reported this. I paid more."]

    mark(admin, id, "It's 155 now.")
    wait(3s)
    expect kims.texts(css(".stats dd")) == ["0", "1", "0"]
    lifting = Server.review.mark_current(case_seen_by(admin, id))
    expect kim.send(lifting) fails e and e.message == "That entry is no longer shared."
    expect timeline_for(cy) == ["2027-01-10 Photos"]
    expect kim.open_tab("/diary").has_text(css(".note"), "It's 155 now.")

    admin.send(lifting)
    expect timeline_for(cy) == ["2027-01-10 Photos", "2027-02-15 Fees"]
  })
}

test "to its writer, an entry is missing from Review, even if there's no other staff"
    with scenarios, test_tabs {
  play(() => {
    (admin, cy) = (signed_in("admin"), mover("cy", cy_dates, :waiting))
    set_dates(admin, ann_dates, :living)
    (id, other_id) = (write(admin, "Fees", "2026-01-27"), write(cy, "Gone", "2027-02-16"))
    other = admin.send(Server.review.one(other_id))
    cy.send(Server.entries.delete(as_seen(cy, other_id)))
    cy.send(Server.responses.report(id, "I paid more."))

    expect admin.open_tab("/review").is_visible("Nobody else has shared an entry yet.")
    expect admin.send(Server.review_list.overview(Query { search: "Fees" })).page.total == 0
    for case in [Case { ..other, id }, copy other] {
      seen = Seen.of(case)
      expect admin.send(Server.review.one(case.id)) fails e and is_missing(e)
      expect admin.send(Server.review.mark_outdated(seen, "Old.")) fails e and is_missing(e)
      expect admin.send(Server.review.mark_current(seen)) fails e and is_missing(e)
    }

    expect invited("kim", :coordinator).0.send(Server.review.one(id)).status is :reported
  })
}

fn is_missing(refusal: calls.CallError) -> Bool {
  refusal.kind is :not_found and refusal.message == "That entry is no longer shared."
}

// ## Through the page

test "a coordinator marks an entry, its writer revises it, and it comes back"
    with scenarios, test_tabs {
  play(() => {
    (ann, cy, kim, _) = ann_cy_kim_and_fees()
    _ = write(ann, "Forms", "2026-01-05")
    (writer, reader, office) = (ann.open_tab("/diary"), cy.open_tab("/"), kim.open_tab("/"))
    expect not reader.is_visible("Review")
    office.click("Review")
    expect office.texts(css("tbody tr:first-child td"))
      == ["Forms", "ann", "Gathering papers", "Everyday life", "Jan 5, 2026", "Current"]
    office.click("Fees")
    office.type(css("textarea"), "It costs more now.")
    office.click("Mark as outdated")
    wait(3s)
    expect office.texts(css(".stats dd")) == ["0", "1", "1"]
    expect not reader.is_visible("Fees")
    expect writer.has_text(css(".note"), "It costs more now.")
    expect ann.open_tab("/timeline?stage=waiting").is_visible("Marked outdated")

    writer.click("Edit Fees")
    writer.type("Your entry", "It costs $155.")
    writer.click("Save")
    wait(3s)
    expect writer.has_text(css(".note"), "You've revised it.")
    expect office.texts(css(".stats dd")) == ["1", "1", "1"]
    expect office.texts(css("tbody a")) == ["Fees", "Forms"]

    office.click("Fees")
    office.click("Lift the mark")
    wait(3s)
    expect reader.is_visible("It costs $155.")
  })
}

test "a writer is only told to wait for a coordinator who can see the entry"
    with scenarios, test_tabs {
  is_shared = each(true, false)
  play(() => {
    (ann, _, kim, id) = ann_cy_kim_and_fees()
    mark(kim, id)
    if not is_shared { ann.send(Server.entries.withdraw(id)) }
    tab = ann.open_tab("/diary")
    expect tab.has_text(css(".note"), "a coordinator will look again") == is_shared

    revise(ann, id, it => { it.title = "Fees, corrected" })
    wait(3s)
    expect titles_in_review(kim).has("Fees, corrected") == is_shared
    expect tab.has_text(css(".note"), "until a coordinator lifts the mark") == is_shared
    expect tab.has_text(css(".note"), "share it") == not is_shared
  })
}
