// Keeps each person's "today" in step with their device's clock.
import locale
import ../../src/clock { UtcOffset }

// This draws nothing. `saved_offset` is the one that the server has now.
pub view FollowDeviceClock(saved_offset: UtcOffset) {
  // A device only reports when it's opened or its own clock changes, so two in different zones
  // don't keep undoing each other. One that's offline, as after a flight, tries again.
  task report_clock {
    var reported: UtcOffset? = none
    loop {
      if device_offset() is some(minutes) and minutes != reported {
        reported = minutes
        if minutes != saved_offset {
          await Server.clock.set_utc_offset(minutes) catch _ { reported = none }
        }
      }

      await sleep(1m)
    }
  }

  task refresh_at_midnight {
    loop {
      day = locale.local_date(Clock.now())
      await sleep(1m)
      if locale.local_date(Clock.now()) != day { Server.refresh() }
    }
  }
}

fn device_offset() -> UtcOffset? {
  UtcOffset.of((try locale.utc_offset(Clock.now())).ms() / 60_000)
}
