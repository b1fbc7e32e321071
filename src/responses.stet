// What a reader can say about someone else's entry.
import server/backend { Now, User }
import ../share/writing { Note }
import ./access
import ./state { State }

export mutation set_helped(user: User, edit db: State, now: Now, id: Text, has_helped: Bool) {
  access.check_may_respond(db, user, id)
  if has_helped { db.thanks.put((id, user.id), now) } else { db.thanks.remove((id, user.id)) }
}

// Asks the coordinators to look at an entry. A second report by the same reader replaces the first.
export mutation report(user: User, edit db: State, id: Text, note: Note) {
  access.check_may_respond(db, user, id)
  db.reports.put((id, user.id), note)
}
