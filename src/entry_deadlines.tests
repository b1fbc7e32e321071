// An entry's deadline.
import test_tabs { css }
import server/scenarios
import ../share/deadlines { Deadline, Timing }
import ./entries
import ./main { play }
import ./review
import ./timeline { Filter }
import ./support/accounts { id_of, signed_in }
import ./support/diaries { mark, mover, revise, set_dates, timeline_for, write }
import ./support/fixtures { ann_cy_and_bo, ann_dates, bo_dates, write_fingerprints }
import ./support/forms { fill_in }
import ./support/samples { at_the_limits, sample_deadline }

test "a writer gives an entry a deadline, changes it and takes it off" with scenarios, test_tabs {
  play(() => {
    tab = mover("ann", ann_dates, :living).open_tab("/write")
    tab.type("Title", "Fingerprints")
    tab.type("Your entry", "The queue was long.")
    tab.click("It has a deadline")
    fill_in(tab, "Give biometrics", "30")
    tab.click("Share with other movers")
    expect tab.texts(css(".deadline strong")) == ["Give biometrics"]
    expect tab.texts(css(".terms")) == ["30 days after applying · All of Canada"]

    tab.click("Edit Fingerprints")
    fill_in(tab, "Book a hotel", "7", side: "before", milestone: "arrival")
    tab.type("Where it applies", "Quebec")
    tab.click("Save")
    expect tab.texts(css(".terms")) == ["7 days before arrival · Quebec"]

    tab.click("Edit Fingerprints")
    tab.type("Where it applies", "All of Canada")
    tab.click("Save")
    expect tab.texts(css(".terms")) == ["7 days before arrival · All of Canada"]

    tab.click("Edit Fingerprints")
    tab.click("It has a deadline")
    tab.click("Save")
    expect tab.is_visible("The queue was long.") and tab.count(css(".deadline")) == 0
  })
}

test "a deadline's task and days have limits" with scenarios, test_tabs {
  ((task, days, refusal), side) = (each(at_the_limits()), each("before", "after"))
  play(() => {
    ann = mover("ann", ann_dates, :living)
    tab = ann.open_tab("/write")
    tab.type("Title", "Fingerprints")
    tab.type("Your entry", "The queue was long.")
    tab.click("It has a deadline")
    fill_in(tab, task, days, side: side)
    tab.click("Keep it private")
    if refusal is some(message) { expect tab.is_visible(message) }
    expect ann.send(Server.entries.mine()).size == Int(refusal is none)

    // The server doesn't rely on the form.
    timing = "\{\"days\":{days},\"side\":\"{side}\",\"milestone\":\"application\"}"
    words = `"date":"2026-02-14","topic":"work","title":"A","body":"B"`
    writing = "\{{words},\"deadline\":\{\"task\":\"{task}\",\"timing\":{timing}}}"
    reply = ann.post("/_calls/entries/add", "\{\"writing\":{writing},\"is_shared\":true}")
    expect reply.status() == if refusal is none { 200 } else { 400 }
  })
}

test "a deadline is searched, reviewed and revised with its entry's other words"
    with scenarios, test_tabs {
  play(() => {
    (ann, cy, _) = ann_cy_and_bo()
    id = write_fingerprints(ann)
    _ = write(ann, "Medical", deadline: sample_deadline("See a doctor", 30))
    expect timeline_for(cy, filter: Filter { search: "biometrics" }) == ["2027-04-01 Fingerprints"]

    admin = signed_in("admin")
    office = admin.open_tab("/review/{id}")
    expect office.texts(css(".deadline strong, .terms"))
      == ["Give biometrics", "30 days after applying · All of Canada"]
    mark(admin, id)
    expect admin.send(Server.review.one(id)).status is :outdated

    revise(ann, id, it => { it.deadline = sample_deadline("Give biometrics", 25) })
    office.reload()
    expect office.is_visible("Its writer has revised it since.")
    expect office.texts(css(".terms")) == ["25 days after applying · All of Canada"]
  })
}

test "every card has the reader's own due date, wherever the entry is stretched to"
    with scenarios, test_tabs {
  play(() => {
    (ann, cy, bo) = ann_cy_and_bo()
    _ = write_fingerprints(ann)
    expect timeline_for(cy) == ["2027-04-01 Fingerprints"]
    for path in ["/", "/timeline", "/movers/{id_of(signed_in("admin"), "ann")}"] {
      expect cy.open_tab(path).texts(css("article .due")) == ["Due Mar 12, 2027"]
    }

    expect bo.open_tab("/timeline").texts(css("article .due")) == ["Due Dec 1, 2026"]
    expect ann.open_tab("/diary").texts(css("article .due")) == ["Due Feb 24, 2026"]

    set_dates(ann, ann_dates.replace("03-06", "02-24"), :living)
    expect timeline_for(cy) == ["2027-04-17 Fingerprints"]
    expect cy.open_tab("/timeline").texts(css("article .due")) == ["Due Mar 12, 2027"]
  })
}

test "a due date is estimated until its milestone is reached" with scenarios, test_tabs {
  play(() => {
    (ann, cy, bo) = ann_cy_and_bo()
    timing = Timing { days: 3, side: :before, milestone: :permit }
    _ = write(ann, "Medical", deadline: Deadline { task: "See a doctor", timing, province: none })
    expect cy.open_tab("/timeline").texts(css(".due")) == ["Due May 18, 2027 (estimated)"]

    // Bo's permit is late, so it counts as tomorrow.
    expect bo.open_tab("/timeline").texts(css(".due")) == ["Due Feb 27, 2027 (estimated)"]
    set_dates(bo, bo_dates, :packing)
    expect bo.open_tab("/timeline?stage=waiting").texts(css(".due")) == ["Due Jan 29, 2027"]
  })
}
