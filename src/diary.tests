import test_tabs { css }
import server/scenarios { anonymous }
import ../share/stretch { Position }
import ./main { play }
import ./support/accounts { joined }
import ./support/diaries { mover, set_dates }
import ./support/samples { day, days, every_month, journey_of, sample_profile }

test "a newcomer starts a diary from one rough date" with scenarios, test_tabs {
  play(() => {
    ann = joined("ann")
    tab = ann.open_tab("/")
    tab.type("When do you arrive in Canada, or when did you?", "2027-05-01")
    tab.click("Continue")
    expect tab.is_checked("Applied has happened") and not tab.is_checked("Permit has happened")
    tab.type("Felt settled", "2027-12-24")
    tab.type("Moving from", "Lagos")
    tab.type("Moving to", "Calgary")
    tab.type("Province or territory", "Alberta")
    tab.type("Who's moving", "Moving alone")
    tab.click("Start my diary")

    expect tab.texts(css("h1")) == ["Waiting for the permit"]
    dates = days("2026-12-02 2027-01-01 2027-03-17 2027-05-01 2027-05-31 2027-12-24")
    expect ann.send(Server.diary.mine())
      == Details { profile: sample_profile(), dates, stage: :waiting }
  })
}

test "the dates form outlasts a reload, until it's saved or canceled" with scenarios, test_tabs {
  is_new = each(true, false)
  is_saved = each(true, false)
  play(() => {
    ann = if is_new { joined("ann") } else { mover("ann", every_month, :waiting) }
    tab = ann.open_tab("/dates?arrival=2027-05-01")
    tab.type("Got the permit", "2027-02-14")
    tab.type("Arrived in Canada", "2027-05-02")
    tab.type("Moved into a home", "2027-06-03")
    tab.type("Felt settled", "2027-12-24")
    tab.click("Permit has happened")
    tab.type("Moving from", "Abuja")
    tab.type("Moving to", "Halifax")
    tab.type("Province or territory", "Nova Scotia")
    tab.type("Who's moving", "With children")
    tab.reload()
    expect tab.value("Felt settled") == "2027-12-24" and tab.value("Moving from") == "Abuja"
    expect tab.is_checked("Permit has happened")

    tab.click(if not is_saved { "Cancel" } else if is_new { "Start my diary" } else { "Save" })
    expect (ann.send(Server.diary.mine())?.stage == Stage.packing) == is_saved
    tab.visit("/dates?arrival=2027-05-01")
    expect (tab.value("Moving from") == "Abuja") == is_saved
    expect not tab.screen().contains("hasn't been saved")
  })
}

test "the form says which date is out of order, or can't have happened" with scenarios, test_tabs {
  play(() => {
    tab = mover("ann", every_month, :waiting).open_tab("/dates")
    tab.type("Arrived in Canada", "2026-09-30")
    tab.click("Save")
    expect tab.has_text(css(".milestone.stage-landing"), "This can't come before “Got the permit”.")

    tab.type("Arrived in Canada", "2026-10-01")
    tab.type("Felt settled", "2027-03-02")
    tab.click("Settled has happened")
    expect tab.is_checked("Arrival has happened")
    tab.click("Save")
    expect tab.has_text(css(".milestone.stage-living"), "This is in the future")

    tab.click("Settled has happened")
    tab.click("Save")
    expect tab.texts(css("h1")) == ["Settling in"]
  })
}

test "a form that's out of date doesn't replace newer dates" with scenarios {
  play(() => {
    ann = mover("ann", every_month, :waiting)
    seen = ann.send(Server.diary.mine())
    set_dates(ann, every_month, :landing)
    expect ann.send(Server.diary.save(Edit.of(seen, seen))) fails _
    expect ann.send(Server.diary.save(Edit.of(none, seen))) fails _
    expect ann.send(Server.diary.mine())?.stage == Stage.landing
  })
}

test "the server refuses too few dates, and a visitor" with scenarios {
  play(() => {
    expect mover("ann", "2027-01-01 2027-02-01", :waiting) fails e
      and e.message == "Give a date for each milestone."
    expect anonymous().send(Server.diary.mine()) fails e and e.kind is :signed_out
  })
}

test "reaching a milestone late moves up the plans that it overtook" with scenarios, test_tabs {
  play(() => {
    ann = mover(
      "ann",
      "2026-12-01 2027-01-01 2027-02-01 2027-02-15 2027-04-01 2027-08-01",
      :waiting,
    )
    tab = ann.open_tab("/")
    expect tab.has_text(css(".alert"), "Plans slip.")
    tab.click("I've got my permit")
    for (date, refusal) in [
      ("2027-03-02", "This is in the future, so it can't have happened."),
      ("2026-12-31", "This can't come before “Applied for a permit”."),
    ] {
      tab.type("When did it happen?", date)
      tab.click("Save")
      expect tab.is_visible(refusal)
    }

    tab.type("When did it happen?", "2027-02-20")
    tab.click("Save")
    expect tab.texts(css("h1")) == ["Packing up"] and tab.count(css("dialog")) == 0
    expect tab.is_visible("Congratulations! Your timeline has moved on.")
    expect ann.send(Server.diary.mine())?.dates
      == days("2026-12-01 2027-01-01 2027-02-20 2027-02-20 2027-04-01 2027-08-01")
  })
}

test "one milestone that's announced on two devices doesn't count as two" with scenarios {
  play(() => {
    ann = mover("ann", every_month, :settling)
    seen = Seen.of(journey_of(every_month, :settling))
    ann.send(Server.diary.reach(seen, day("2027-01-01")))
    expect ann.send(Server.diary.reach(seen, day("2027-01-02"))) fails e
      and e.message.contains("changed")

    finished = Seen.of(journey_of(every_month, :living))
    expect ann.send(Server.diary.reach(finished, day("2027-01-02"))) fails e
      and e.message == "You've already reached every milestone."
  })
}

test "a mover who flies back into yesterday is on the new stage's first day" with scenarios {
  play(() => {
    ann = mover(
      "ann",
      "2026-12-01 2027-01-01 2027-02-01 2027-03-01 2027-04-01 2027-08-01",
      :landing,
    )
    ann.send(Server.clock.set_utc_offset(-10 * 60))
    position = ann.send(Server.diary.progress())?.position() else panic("no diary")
    expect position.stage is :landing and position.elapsed == 0
  })
}

test "a mover who flies back into yesterday can still change their plans" with scenarios {
  play(() => {
    dates = "2026-12-01 2027-01-01 2027-02-01 2027-03-01 2027-04-01 2027-08-01"
    ann = mover("ann", dates, :landing)
    ann.send(Server.clock.set_utc_offset(-10 * 60))
    set_dates(ann, dates.replace("04-01", "03-15"), :landing)
    expect ann.send(Server.diary.mine())?.dates == days(dates.replace("04-01", "03-15"))
  })
}

test "a mover who flies back into yesterday doesn't pass their overdue plans" with scenarios {
  play(() => {
    ann = mover("ann", every_month, :packing)
    ann.send(Server.diary.reach(Seen.of(journey_of(every_month, :packing)), day("2027-03-01")))
    ann.send(Server.clock.set_utc_offset(-10 * 60))
    expect ann.send(Server.diary.progress())?.position()
      == Position { stage: :landing, elapsed: 0, length: 1 }
  })
}

test "a save is only refused for a milestone that it newly puts in the future" with scenarios {
  saved_stage = each(Stage.all)
  play(() => {
    // Every milestone is on March 1, which is tomorrow once they've flown.
    saved = Details {
      profile: sample_profile(),
      dates: days("2027-03-01 ".repeat(6)),
      stage: saved_stage,
    }

    ann = joined("ann")
    for stage in Stage.all {
      for moved_back in 0..=milestone_count {
        ann.send(Server.clock.set_utc_offset(0))
        _ = ann.send(Server.diary.save(Edit.of(ann.send(Server.diary.mine()), saved)))
        ann.send(Server.clock.set_utc_offset(-10 * 60))

        dates = days("2027-02-28 ".repeat(moved_back) + "2027-03-01 ".repeat(6 - moved_back))
        reply = ann.post_call(Server.diary.save(Edit.of(saved, Details { ..saved, dates, stage })))
        expect reply.status()
          == if Int(stage) <= max(Int(saved_stage), moved_back) { 200 } else { 400 }
      }
    }
  })
}
