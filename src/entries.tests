import test_tabs { css }
import server/scenarios { kill, move_clock, start }
import ./main { play }
import ./support/accounts { joined, signed_in }
import ./support/diaries { as_seen, editing, mover, revise, timeline_for, write }
import ./support/forms { fill_in }
import ./support/samples { every_month, writing_of }

test "an entry is added once, even if it's sent again after the server is killed" with scenarios {
  play(() => {
    ann = mover("ann", every_month, :living)
    same_call = ann.with_header("idempotency-key", "k1")
    id = write(same_call, "Photos", "2026-09-10")
    kill()
    start([])
    expect write(same_call, "Photos", "2026-09-10") == id
    expect ann.send(Server.entries.mine()).map(it => it.entry.id) == [id]
  })
}

// Timelines go by id for this, which the store promises to make in order.
test "entries with one date stay in the order that they were added, even if the clock goes back"
    with scenarios {
  play(() => {
    (ann, bo) = (mover("ann", every_month, :living), mover("bo", every_month, :living))
    first = write(ann, "Morning", "2026-09-10")
    kill()
    move_clock(-1h)
    start([])
    for title in ["Noon", "Evening"] { _ = write(ann, title, "2026-09-10") }
    revise(ann, first, it => { it.title = "Sunrise" })
    ann.send(Server.entries.withdraw(first))
    ann.send(Server.entries.share(as_seen(ann, first)))
    expect timeline_for(bo) == ["2026-09-10 Sunrise", "2026-09-10 Noon", "2026-09-10 Evening"]
    expect ann.send(Server.entries.mine()).map(it => it.entry.writing.title)
      == ["Evening", "Noon", "Sunrise"]
  })
}

test "an entry needs a diary, and a date that has come" with scenarios {
  play(() => {
    expect write(joined("bo"), "Hello", "2027-03-01") fails e
      and e.message == "Add your dates before you write."

    ann = mover("ann", every_month, :living)
    expect write(ann, "Tomorrow", "2027-03-02") fails e and e.message.contains("in the future")
    id = write(ann, "Today", "2027-03-01")
    change = editing(id, true, writing_of("2027-03-01", "Today"), writing_of("2027-03-02", "Today"))
    expect ann.send(change) fails e and e.message.contains("the future")

    ann.send(Server.clock.set_utc_offset(-10 * 60))  // It's still February in Honolulu.
    expect write(ann, "Too soon", "2027-03-01") fails e and e.kind is :invalid
    revise(ann, id, it => { it.title = "Written before the flight" })
  })
}

test "a diary takes an entry a day for five years, and is full at 2,000" with scenarios {
  set_time_limit(2m)
  play(() => {
    (ann, bo) = (mover("ann", every_month, :living), mover("bo", every_month, :living))
    ids = List.filled_by(2_000, i => write(ann, "Day {i}", "2026-09-10", is_shared: i % 2 == 0))
    for is_shared in [true, false] {
      expect write(ann, "Too many", "2026-09-10", is_shared: is_shared) fails e
        and e.message == "A diary holds up to 2,000 entries. Delete one to make room."
    }

    // Nothing else is held up, and deleting one makes room.
    _ = write(bo, "Photos", "2026-09-10")
    revise(ann, ids[0], it => { it.title = "The first day" })
    ann.send(Server.entries.withdraw(ids[0]))
    ann.send(Server.entries.share(as_seen(ann, ids[1])))
    ann.send(Server.entries.delete(as_seen(ann, ids[2])))
    _ = write(ann, "One more", "2026-09-10")
  })
}

test "nobody else can change an entry, not even an admin" with scenarios {
  play(() => {
    ann = mover("ann", every_month, :living)
    id = write(ann, "Photos", "2026-09-10")
    seen = as_seen(ann, id)
    change = editing(id, true, seen.value.writing, writing_of("2026-09-10", "Mine now"))
    for other in [mover("bo", every_month, :living), signed_in("admin")] {
      expect other.send(Server.entries.one(id)) fails e and e.kind is :not_found
      expect other.send(change) fails e and e.kind is :not_found
      expect other.send(Server.entries.withdraw(id)) fails e and e.kind is :not_found
      expect other.send(Server.entries.share(seen)) fails e and e.kind is :not_found
      expect other.send(Server.entries.delete(seen)) fails e and e.kind is :not_found
      expect other.send(Server.entries.mine()).is_empty()
    }

    expect ann.send(Server.entries.one(id)) == seen.value
  })
}

test "a screen that's out of date can't share or delete newer words" with scenarios {
  play(() => {
    ann = mover("ann", every_month, :living)
    id = write(ann, "Photos", "2026-09-10", is_shared: false)
    seen = as_seen(ann, id)
    revise(ann, id, it => { it.title = "What I really think" })
    expect ann.send(Server.entries.share(seen)) fails e and e.message.contains("changed")
    expect ann.send(Server.entries.delete(seen)) fails e and e.message.contains("changed")
    expect not ann.send(Server.entries.one(id)).is_shared
  })
}

// ## Through the page

test "a mover writes, edits, withdraws, shares and deletes an entry" with scenarios, test_tabs {
  play(() => {
    tab = mover("ann", every_month, :living).open_tab("/diary")
    expect tab.is_visible("0 entries, 0 shared")
    tab.click("Write an entry")
    expect tab.value("Date") == "2027-03-01"
    tab.type("Title", "Snow")
    tab.type("Your entry", "It squeaks.")
    tab.press_in("Title", "enter")
    expect tab.address() == "/write"
    tab.click("Share with other movers")
    expect tab.is_visible("It squeaks.") and tab.is_visible("1 entry, 1 shared")

    tab.click("Edit Snow")
    tab.type("Title", " ")
    tab.click("Save")
    expect tab.is_visible("Give it a title of up to 120 characters.")
    tab.type("Title", "Ice")
    tab.click("Save")

    tab.click("Withdraw Ice")
    expect tab.is_visible("Only you can see this") and tab.is_visible("1 entry, 0 shared")
    tab.click("Share Ice")
    expect not tab.is_visible("Only you can see this")
    tab.click("Delete Ice")
    tab.click(css("dialog button", text: "Delete"))
    expect tab.is_visible("0 entries, 0 shared")
  })
}

test "a date in the future is refused at its field" with scenarios, test_tabs {
  is_new = each(true, false)
  play(() => {
    ann = mover("ann", every_month, :living)
    id = write(ann, "Photos", "2026-09-10")
    tab = if is_new { ann.open_tab("/write") } else { ann.open_tab("/diary/{id}") }
    tab.type("Date", "2027-03-02")
    tab.type("Title", "Tomorrow")
    tab.type("Your entry", "It will snow.")
    tab.click(css("form .primary"))
    expect tab.texts(css(".columns .field-error")) == ["An entry can't be dated in the future."]
  })
}

test "Enter doesn't share an entry while Shift is still down from a question mark"
    with scenarios, test_tabs {
  play(() => {
    ann = mover("ann", every_month, :living)
    tab = ann.open_tab("/write")
    tab.type("Your entry", "Not for the others.")
    tab.type("Title", "Why did I come?")
    tab.press_in("Title", "shift+enter")
    expect ann.send(Server.entries.mine()).is_empty()
  })
}

test "no key in a field sends an entry, whether it's new or edited" with scenarios, test_tabs {
  is_new = each(true, false)
  field =
    each("Date", "Topic", "Title", "Your entry", "It has a deadline", "Task", "Days", "Milestone")
  play(() => {
    ann = mover("ann", every_month, :living)
    id = write(ann, "Photos", "2026-09-10")
    saved = ann.send(Server.entries.mine())
    tab = if is_new { ann.open_tab("/write") } else { ann.open_tab("/diary/{id}") }
    tab.type("Title", "Unfinished")
    tab.type("Your entry", "Not for the others.")
    tab.click("It has a deadline")
    fill_in(tab, "Give biometrics", "30")
    for held in ["", "shift+", "ctrl+", "alt+", "meta+", "ctrl+shift+"] {
      tab.press_in(field, "{held}enter")
      expect ann.send(Server.entries.mine()) == saved
    }
  })
}

test "a private entry outlasts a reload and a lost reply" with scenarios, test_tabs {
  play(() => {
    ann = mover("ann", every_month, :living)
    tab = ann.open_tab("/write")
    tab.type("Title", "Homesick")
    tab.type("Your entry", "Not for the others.")
    tab.reload()
    tab.set_network(:lost_reply(1))
    tab.click("Keep it private")
    test_tabs.wait(10s)
    expect ann.send(Server.entries.mine()).map(it => (it.entry.writing.body, it.entry.is_shared))
      == [("Not for the others.", false)]
  })
}

test "words typed into a private entry aren't published because it was shared meanwhile"
    with scenarios, test_tabs {
  is_save_late = each(false, true)
  play(() => {
    (ann, bo) = (mover("ann", every_month, :living), mover("bo", every_month, :living))
    id = write(ann, "Photos", "2026-09-10", is_shared: false)
    laptop = ann.open_tab("/diary/{id}")
    laptop.type("Title", "What I really think")
    if is_save_late {
      laptop.set_network(:late_request(5s))
      laptop.click("Save")
    }

    ann.send(Server.entries.share(as_seen(ann, id)))
    test_tabs.wait(1s)
    if not is_save_late { laptop.click("Save") }
    test_tabs.wait(20s)
    expect timeline_for(bo) == ["2026-09-10 Photos"]

    // Now that she has been told, she can go ahead.
    laptop.set_network(:ok)
    expect laptop.is_visible("This entry is shared.")
    laptop.click("Save")
    expect timeline_for(bo) == ["2026-09-10 What I really think"]
  })
}

test "a diary lists its entries by stage, newest first" with scenarios, test_tabs {
  play(() => {
    ann = mover("ann", every_month, :living)
    _ = write(ann, "Medical", "2026-09-30")
    _ = write(ann, "Should we?", "2026-07-04")
    _ = write(ann, "Approved", "2026-10-01")
    _ = write(ann, "Biometrics", "2026-09-02")
    expect ann.open_tab("/diary").texts(css("main h2, main h3")) == [
      "Packing up",
      "Approved",
      "Waiting for the permit",
      "Medical",
      "Biometrics",
      "Deciding",
      "Should we?",
    ]
  })
}
