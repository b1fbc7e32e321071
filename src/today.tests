import test_tabs { css }
import server/scenarios { wait }
import ./main { play }
import ./support/diaries { mover, set_dates, write }
import ./support/fixtures {
  ann_cy_and_bo, ann_dates, cy_dates, sam_dates, write_deadlines_a_to_j, write_fingerprints,
  write_todos_a_to_e,
}
import ./support/lists { agenda, write_todo }

test "today has the nearest entries on each side, by other people" with scenarios, test_tabs {
  play(() => {
    // With a wait of 60 days, Cy's 19 aren't 19%. Ten of Sam's days are then three of his.
    cy = mover("cy", cy_dates.replace("05-21", "04-11"), :waiting)
    sam = mover("sam", sam_dates, :living)
    _ = write(cy, "My own", "2027-03-01")
    for (date, title) in [
      ("01-21", "0"), ("01-31", "10"), ("02-10", "20"), ("02-20", "30"), ("03-28", "66"),
      ("03-29", "67"), ("07-20", "180"), ("08-09", "Permit"), ("08-19", "Landed"),
      ("10-18", "Home"),
    ] {
      _ = write(sam, title, "2026-{date}")
    }

    tab = cy.open_tab("/")
    expect tab.texts(css(".summary")) == ["Day 20. Your next milestone should come in 41 days."]
    expect tab.attribute(css(".pin"), "aria-label") == "You are here, 31% of the way"
    expect tab.texts(css(".track small"))
      == ["Jan 10", "Feb 10", "Apr 11", "Jul 1", "Aug 1", "Nov 1"]
    expect tab.texts(css(".track .reached strong")) == ["Accepted", "Applied"]
    for (stage, width) in [("paperwork", ": 100%"), ("waiting", ": 31%"), ("packing", ": 0%")] {
      expect tab.attribute(css(".track .stage-{stage} .done"), "style")?.contains(width) == true
    }

    expect tab.texts(css(".present h3")) == ["10", "20", "30", "66"]
    expect tab.texts(css(".coming h3")) == ["67", "180", "Permit", "Landed"]
    expect tab.texts(css(".present .when")).map(text => Text(text.cut_text(" for").0))
      == ["16 days ago", "13 days ago", "10 days ago", "Today"]
    expect tab.texts(css(".coming .when"))[2] == "In 41 days for you · Packing up"
  })
}

test "an earlier stage isn't shown as the present one" with scenarios, test_tabs {
  play(() => {
    _ = write(mover("ann", ann_dates, :living), "Forms", "2026-01-24")
    tab = mover("cy", cy_dates, :waiting).open_tab("/")
    expect tab.count(css("article")) == 0 and tab.count(css(".empty")) == 2
  })
}

test "a reader whose planned date passes stays at their stage" with scenarios, test_tabs {
  play(() => {
    sam = mover("sam", sam_dates, :living)
    _ = write(sam, "Any day now", "2026-08-08")
    _ = write(sam, "It came", "2026-08-09")
    cy = mover("cy", cy_dates.replace("05-21", "03-02"), :waiting)
    wait(72h)
    tab = cy.open_tab("/")
    expect tab.texts(css(".summary"))
      == ["Day 23. Your next milestone was planned for Mar 2, 2027."]
    expect tab.texts(css(".present h3")) == ["Any day now"]
    expect tab.texts(css(".coming .when")) == ["Tomorrow for you · Packing up"]
  })
}

test "the first and last stages have summaries of their own" with scenarios, test_tabs {
  play(() => {
    settled = mover("sam", sam_dates, :living).open_tab("/")
    expect settled.texts(css(".summary")) == ["59 days after feeling settled."]
    dates = "2027-03-02 2027-04-01 2027-05-01 2027-06-01 2027-07-01 2027-08-01"
    undecided = mover("di", dates, :deciding).open_tab("/")
    expect undecided.texts(css(".summary")) == ["Your next milestone should come tomorrow."]
  })
}

// ## To-dos and suggestions

test "a suggestion that's added from two screens is one to-do, and its entry stays put"
    with scenarios, test_tabs {
  play(() => {
    (ann, cy, bo) = ann_cy_and_bo()
    _ = write_fingerprints(ann)
    expect bo.open_tab("/").count(css(".today-tasks")) == 0

    (phone, laptop) = (cy.open_tab("/"), cy.open_tab("/timeline"))
    expect phone.texts(css(".tasks h2, .task")) == ["Suggested for you", "Give biometrics"]
    laptop.set_network(:late_request(5s))
    laptop.click("Add to my list: Give biometrics")
    phone.click(css(".suggestions button", text: "Add to my list"))
    test_tabs.wait(20s)
    expect agenda(cy) == ["due_soon 2027-03-12 Give biometrics"]
    expect phone.texts(css(".tasks h2, .task")) == ["On your list", "Give biometrics"]
    expect phone.texts(css(".coming h3")) == ["Fingerprints"]
      and phone.count(css(".tasks .more")) == 0
  })
}

test "today has the first five overdue or due-soon to-dos, to tick" with scenarios, test_tabs {
  play(() => {
    cy = mover("cy", cy_dates, :waiting)
    _ = write_todos_a_to_e(cy)
    tab = cy.open_tab("/")
    expect tab.texts(css(".pressing .task")) == ["A", "B", "C", "E"]
    expect tab.texts(css(".pressing .badge")) == ["Overdue"]
    tab.click("A")
    set_dates(cy, cy_dates.replace("07-01", "07-11"), :waiting)
    tab.reload()
    expect tab.texts(css(".pressing .task")) == ["B", "C"]

    for days in [25, 24, 23, 22, 1] { _ = write_todo(cy, "{days}", days) }
    tab.reload()
    expect tab.texts(css(".pressing .task, .pressing .more"))
      == ["1", "B", "22", "23", "24", "2 more in To do"]
  })
}

test "today has the first five suggestions, to dismiss" with scenarios, test_tabs {
  play(() => {
    (ann, cy, bo) = ann_cy_and_bo()
    _ = write_deadlines_a_to_j(ann, bo)
    tab = cy.open_tab("/")
    expect tab.texts(css(".task, .tasks .more")) == ["B", "D", "H", "F", "G", "1 more in To do"]
    tab.click("Not for me: B")
    expect tab.texts(css(".task, .tasks .more")) == ["D", "H", "F", "G", "I"]
  })
}
