import test_tabs { BrowserTab, open_blank_tab }
import server/scenarios { wait }
import ./main { play }
import ./support/accounts { joined, signed_in }
import ./support/diaries { mover, write }
import ./support/forms { sign_in_by_form }
import ./support/samples { day, every_month }

fn open_in_zone(name: Str, zone: Str) -> BrowserTab {
  tab = open_blank_tab(browser: zone)
  tab.set_time_zone(zone)
  tab.visit("/")
  sign_in_by_form(tab, name, "a-password")
  tab
}

test "today follows the clock of the device that a mover last opened" with scenarios, test_tabs {
  play(() => {
    (ann, bo) = (joined("ann"), joined("bo"))
    wait(9h)  // It's now 18:00 in UTC, and 02:00 the next day in Manila.
    _ = open_in_zone("ann", "Asia/Manila")
    expect ann.send(Server.clock.today()) == day("2027-03-02")
    expect bo.send(Server.clock.today()) == day("2027-03-01")

    _ = open_in_zone("ann", "America/Vancouver")
    expect ann.send(Server.clock.today()) == day("2027-03-01")
  })
}

test "today follows a change of the clocks in a tab that stays open" with scenarios, test_tabs {
  play(() => {
    _ = joined("ann")
    wait(309h + 55m)  // Toronto's clocks go forward in five minutes, at 07:00 UTC on March 14.
    _ = open_in_zone("ann", "America/Toronto")
    ann = signed_in("ann")
    expect ann.send(Server.clock.utc_offset()) == -5 * 60
    wait(7m)
    expect ann.send(Server.clock.utc_offset()) == -4 * 60
  })
}

test "a device reports each change of its clock once, even if it was offline then"
    with scenarios, test_tabs {
  is_offline = each(false, true)
  play(() => {
    _ = joined("ann")
    wait(309h + 55m)
    tab = open_in_zone("ann", "America/Toronto")
    ann = signed_in("ann")
    if is_offline { tab.set_network(:offline) }
    wait(8m)
    tab.set_network(:ok)
    wait(2m)
    expect ann.send(Server.clock.utc_offset()) == -4 * 60

    // It doesn't undo what another device has said since.
    ann.send(Server.clock.set_utc_offset(8 * 60))
    wait(3m)
    expect ann.send(Server.clock.utc_offset()) == 8 * 60
  })
}

test "a device reports a change of its clock back to what was saved when it opened"
    with scenarios, test_tabs {
  play(() => {
    _ = joined("ann")
    wait(309h + 55m)
    ann = signed_in("ann")
    ann.send(Server.clock.set_utc_offset(-4 * 60))
    _ = open_in_zone("ann", "America/Toronto")
    expect ann.send(Server.clock.utc_offset()) == -5 * 60
    wait(7m)
    expect ann.send(Server.clock.utc_offset()) == -4 * 60
  })
}

test "the date turns at midnight in India and Newfoundland, which are half an hour off"
    with scenarios, test_tabs {
  play(() => {
    (_, _) = (mover("ann", every_month, :living), joined("bo"))
    open_in_zone("ann", "Asia/Kolkata").close()
    open_in_zone("bo", "America/St_Johns").close()
    (ann, bo) = (signed_in("ann"), signed_in("bo"))
    expect ann.send(Server.clock.utc_offset()) == 330 and bo.send(Server.clock.utc_offset()) == -210

    wait(9h + 15m)  // 18:15 UTC
    expect ann.send(Server.clock.today()) == day("2027-03-01")
    expect write(ann, "Early", "2027-03-02") fails e and e.message.contains("in the future")
    wait(30m)
    expect ann.send(Server.clock.today()) == day("2027-03-02")
    _ = write(ann, "Early", "2027-03-02")

    wait(8h + 30m)  // 03:15 UTC
    expect bo.send(Server.clock.today()) == day("2027-03-01")
    wait(30m)
    expect bo.send(Server.clock.today()) == day("2027-03-02")
  })
}
