// Movers are spread around the world, so each has their own "today". Their page tells the server
// how far their clock is from UTC.
import time
import server/backend { Now, User }
import ./state { State }

pub type UtcOffset = state.UtcOffset

pub fn today_for(db: State, user_id: Str, now: Moment) -> time.Date {
  time.date(now + 1m * (db.utc_offsets.get(user_id) else 0))
}

// The date turns at midnight on each person's own clock, at any time from 1970 to the year 8000.
pub proof fn today_turns_at_own_midnight(db: State, user_id: Str, now: Moment) {
  require 0 <= now.ms() <= 6_100 * 365 * 86_400_000

  spec on_their_clock = now.ms() + 60_000 * (db.utc_offsets.row(user_id) else 0)
  claim 0 <= on_their_clock - today_for(db, user_id, now).day_number() * 86_400_000 < 86_400_000
}

export query today(user: User, db: State, now: Now) -> time.Date { today_for(db, user.id, now) }

export query utc_offset(user: User, db: State) -> UtcOffset { db.utc_offsets.get(user.id) else 0 }

export mutation set_utc_offset(user: User, edit db: State, minutes: UtcOffset) {
  db.utc_offsets.put(user.id, minutes)
}
