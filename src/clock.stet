// Movers are spread around the world, so each has their own "today". Their page tells the server
// how far their clock is from UTC.
import time
import server/backend { Now, User }
import ./state { State }

pub type UtcOffset = state.UtcOffset

pub fn today_for(db: State, user_id: Str, now: Moment) -> time.Date {
  time.date(now + 1m * (db.utc_offsets.get(user_id) else 0))
}

export query today(user: User, db: State, now: Now) -> time.Date { today_for(db, user.id, now) }

export query utc_offset(user: User, db: State) -> UtcOffset { db.utc_offsets.get(user.id) else 0 }

export mutation set_utc_offset(user: User, edit db: State, minutes: UtcOffset) {
  db.utc_offsets.put(user.id, minutes)
}
