import test_tabs { css, wait }
import server/scenarios
import ./clock
import ./entries
import ./main { play }
import ./support/accounts { joined }
import ./support/diaries { as_seen, mover, set_dates, timeline_for, write }
import ./support/fixtures { ann_dates, bo_dates, cy_dates, sam_dates }
import ./support/samples { sample_profile }

test "two journeys are lined up by their milestones, on the reader's dates" with scenarios {
  play(() => {
    (ann, sam) = (mover("ann", ann_dates, :living), mover("sam", sam_dates, :living))
    _ = write(ann, "Ann at 75%", "2026-02-24")
    _ = write(ann, "Ann at 25%", "2026-02-04")
    _ = write(sam, "Sam at 50%", "2026-05-01")
    _ = write(sam, "Sam ten days before", "2025-11-11")
    _ = write(sam, "Sam lands", "2026-08-19")
    expect timeline_for(mover("cy", cy_dates, :waiting)) == [
      "2026-12-31 Sam ten days before",
      "2027-03-07 Ann at 25%",
      "2027-04-01 Sam at 50%",
      "2027-04-26 Ann at 75%",
      "2027-07-01 Sam lands",
    ]
    expect joined("di").send(Server.timeline.stage_page(none, Filter {}, none)) is none
  })
}

test "an entry moves when its writer's or its reader's dates do" with scenarios {
  play(() => {
    (ann, cy) = (mover("ann", ann_dates, :living), mover("cy", cy_dates, :waiting))
    _ = write(ann, "Medical", "2026-02-04")
    set_dates(ann, ann_dates.replace("03-06", "02-14"), :living)
    expect timeline_for(cy) == ["2027-04-01 Medical"]
    set_dates(cy, cy_dates.replace("05-21", "03-22"), :waiting)
    expect timeline_for(cy) == ["2027-03-02 Medical"]
  })
}

test "entries keep their order for a reader who passed the stage in a day" with scenarios {
  play(() => {
    sam = mover("sam", sam_dates, :living)
    for (date, title) in [("08-01", "4"), ("05-02", "1"), ("06-01", "2"), ("06-01", "3")] {
      _ = write(sam, title, "2026-{date}")
    }

    cy = mover("cy", cy_dates.replace("05-21", "02-10"), :packing)
    expect timeline_for(cy) == ["2027-02-10 1", "2027-02-10 2", "2027-02-10 3", "2027-02-10 4"]
  })
}

test "what's written while a permit is overdue is still about the wait" with scenarios {
  play(() => {
    late = mover("bo", bo_dates, :waiting)
    _ = write(late, "Still nothing", "2027-03-01")
    _ = write(late, "Day 46 of what is now 121", "2026-12-17")
    expect timeline_for(mover("cy", cy_dates, :waiting))
      == ["2027-03-20 Day 46 of what is now 121", "2027-05-20 Still nothing"]
  })
}

test "a diary that was left with its plans unticked stays as it was planned" with scenarios {
  play(() => {
    bo = mover("bo", bo_dates, :waiting)
    _ = write(bo, "Halfway", "2026-12-17")
    _ = write(bo, "Just for me", "2027-03-01", is_shared: false)
    expect timeline_for(mover("cy", cy_dates, :waiting)) == ["2027-04-01 Halfway"]
    expect timeline_for(bo) == ["2026-12-17 Halfway", "2027-03-01 Just for me"]
  })
}

test "an entry stays in its stage for a writer who then flies back into yesterday" with scenarios {
  play(() => {
    (ann, cy) = (mover("ann", ann_dates, :packing), mover("cy", cy_dates, :waiting))
    _ = write(ann, "At the gate", "2027-03-01")
    ann.send(Server.clock.set_utc_offset(-10 * 60))
    for reader in [ann, cy] {
      page = reader.send(Server.timeline.stage_page(Stage.packing, Filter {}, none))
      expect page?.counts == [0, 0, 0, 1, 0, 0, 0]
    }
  })
}

test "a withdrawn entry leaves everyone's timeline but its writer's" with scenarios {
  play(() => {
    (ann, cy) = (mover("ann", ann_dates, :living), mover("cy", cy_dates, :waiting))
    id = write(ann, "Medical", "2026-02-04")
    ann.send(Server.entries.withdraw(id))
    expect timeline_for(cy).is_empty() and timeline_for(ann) == ["2026-02-04 Medical"]
    ann.send(Server.entries.share(as_seen(ann, id)))
    expect timeline_for(cy) == ["2027-03-07 Medical"]
  })
}

test "a reader filters by topic, province and words" with scenarios {
  play(() => {
    montreal = Profile { ..sample_profile(), city: "Montréal", province: :quebec }
    ann = mover("ann", ann_dates, :living, profile: montreal)
    _ = write(ann, "Signing a lease", "2026-04-10", topic: :housing)
    _ = write(mover("sam", sam_dates, :living), "A bank account", "2026-08-21", topic: :money)
    cy = mover("cy", cy_dates, :waiting)
    (lease, bank) = ("2027-07-01 Signing a lease", "2027-07-02 A bank account")
    expect timeline_for(cy, filter: Filter { topic: :housing }) == [lease]
    expect timeline_for(cy, filter: Filter { only_my_province: true }) == [bank]
    expect timeline_for(cy, filter: Filter { search: " LEASE montreal" }) == [lease]
    expect timeline_for(cy, filter: Filter { search: "lease calgary" }).is_empty()
  })
}

test "a search finds a writer's name, and only looks at its first 200 bytes" with scenarios {
  play(() => {
    _ = write(mover("ann", ann_dates, :living), "Medical", "2026-02-04")
    _ = write(mover("sam", sam_dates, :living), "Medical", "2026-05-01")
    cy = mover("cy", cy_dates, :waiting)
    expect timeline_for(cy, filter: Filter { search: "sam" }) == ["2027-04-01 Medical"]

    // Neither entry has a Z.
    expect timeline_for(cy, filter: Filter { search: "medical".pad_end(199) + "z" }).is_empty()
    expect timeline_for(cy, filter: Filter { search: "medical".pad_end(200) + "z" }).size == 2
  })
}

test "today's marker ends a page that today's entries fill" with scenarios {
  play(() => {
    (sam, cy) = (mover("sam", sam_dates, :living), mover("cy", cy_dates, :waiting))
    for i in 1..=25 { _ = write(sam, "Early {i}", "2026-01-22") }
    _ = write(sam, "Late", "2026-08-01")
    opened = cy.send(Server.timeline.stage_page(none, Filter {}, none)) else panic("no diary")
    expect (opened.page, opened.page_count) == (1, 2) and opened.cards_before_today == 25
  })
}

test "a long stage opens at the page that has today" with scenarios {
  play(() => {
    (sam, cy) = (mover("sam", sam_dates, :living), mover("cy", cy_dates, :waiting))
    for i in 1..=27 { _ = write(sam, "Early {i}", "2026-01-22") }
    _ = write(sam, "Late", "2026-08-01")

    opened = cy.send(Server.timeline.stage_page(none, Filter {}, none)) else panic("no diary")
    expect opened.cards.map(card => card.writing.title) == ["Early 26", "Early 27", "Late"]
    expect (opened.page, opened.page_count) == (2, 2) and opened.cards_before_today == 2

    first = cy.send(Server.timeline.stage_page(none, Filter {}, -5)) else panic("no diary")
    expect first.cards.size == 25 and first.cards_before_today is none
  })
}

// ## Through the page

test "the timeline shows a stage's entries on the reader's dates" with scenarios, test_tabs {
  play(() => {
    (ann, sam) = (mover("ann", ann_dates, :living), mover("sam", sam_dates, :living))
    _ = write(ann, "Medical", "2026-01-29", topic: :health)
    _ = write(sam, "Halfway", "2026-05-01")
    _ = write(sam, "Landed", "2026-08-19")
    tab = mover("cy", cy_dates, :waiting).open_tab("/timeline")
    expect tab.texts(css(".rail .date")) == ["Feb 10", "Feb 20", "Mar 1", "Apr 1", "May 21"]
    expect tab.texts(css(".rail h3, .rail .today strong")) == ["Medical", "You are here", "Halfway"]
    expect tab.texts(css(".position")) == ["Day 5 of their 40", "Day 101 of their 200"]
    expect tab.texts(css(".position + span")) == ["Written January 2026", "Written May 2026"]
    expect tab.count(css(`.meter > [style*="10%"]`)) == 1
    expect tab.texts(css(".milestone .badge")) == ["Planned"]
    expect tab.texts(css(".byline strong")) == ["ann", "sam"]
    expect tab.texts(css(".stage-tab small")) == [
      "0 entries", "0 entries", "2 entries · now", "0 entries", "1 entry", "0 entries", "0 entries",
    ]

    tab.type("Topic", "Health")
    expect tab.texts(css("h3")) == ["Medical"]
    tab.type("Topic", "Every topic")
    tab.click(css("[role=tab]", showing: "Finding a home"))
    expect tab.texts(css("h3")) == ["Landed"] and not tab.is_visible("You are here")
    tab.type("Search", "moose")
    wait(1s)
    expect tab.texts(css("h3")).is_empty()
  })
}

test "a withdrawn entry leaves a timeline that's already open" with scenarios, test_tabs {
  play(() => {
    ann = mover("ann", ann_dates, :living)
    _ = write(ann, "Medical", "2026-01-29")
    tab = mover("cy", cy_dates, :waiting).open_tab("/timeline")
    expect tab.is_visible("Medical")
    ann.open_tab("/diary").click("Withdraw Medical")
    wait(3s)
    expect not tab.is_visible("Medical")
  })
}

test "today comes after today's entries, and a passed plan is overdue" with scenarios, test_tabs {
  play(() => {
    late = mover("bo", bo_dates, :waiting)
    _ = write(late, "Still nothing", "2027-03-01")
    tab = late.open_tab("/timeline")
    expect tab.texts(css(".rail h3, .rail .today strong")) == ["Still nothing", "You are here"]
    expect tab.texts(css(".milestone .badge")) == ["Overdue"]
  })
}

test "a long stage has pages, and a new filter starts at today's" with scenarios, test_tabs {
  play(() => {
    sam = mover("sam", sam_dates, :living)
    for i in 1..=27 { _ = write(sam, "Late {i}", "2026-08-01") }
    tab = mover("cy", cy_dates, :waiting).open_tab("/timeline")
    expect tab.texts(css(".milestone .date")) == ["Feb 10"]
    tab.click(css("main nav button", text: "2"))
    expect tab.texts(css("h3")) == ["Late 26", "Late 27"]
    expect tab.texts(css(".milestone .date")) == ["May 21"]
    tab.type("Topic", "Everyday life")
    expect tab.count(css("h3")) == 25
  })
}
