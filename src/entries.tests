import server/scenarios { TestClient, kill, start }
import ../share/writing { Topic }
import ./account { joined, signed_in }
import ./diary { mover }
import ./main { play }
import ./samples { every_month, writing_of }

// Adds an entry, and returns its id.
pub fn write(
  who: TestClient,
  date: Str,
  title: Str,
  topic: Topic = :everyday,
  is_shared: Bool = true,
) -> Text {
  who.send(Server.entries.add(Writing { ..writing_of(date, title), topic }, is_shared))
}

pub fn as_seen(writer: TestClient, id: Text) -> Seen<OwnEntry> {
  Seen.of(writer.send(Server.entries.one(id)))
}

pub fn retitle(writer: TestClient, id: Text, title: Str) {
  saved = copy writer.send(Server.entries.one(id)).writing
  _ = writer.send(Server.entries.update(id, Edit.of(saved, Writing { ..saved, title })))
}

test "an entry is added once, even if it's sent again after the server is killed" with scenarios {
  play(() => {
    ann = mover("ann", every_month, :living)
    same_call = ann.with_header("idempotency-key", "k1")
    id = write(same_call, "2026-09-10", "Photos")
    kill()
    start([])
    expect write(same_call, "2026-09-10", "Photos") == id
    expect ann.send(Server.entries.mine()).map(entry => entry.id) == [id]
  })
}

test "an entry needs a diary, and a date that has come" with scenarios {
  play(() => {
    expect write(joined("bo"), "2027-03-01", "Hello") fails e
      and e.message == "Add your dates before you write."

    ann = mover("ann", every_month, :living)
    expect write(ann, "2027-03-02", "Tomorrow") fails e and e.message.contains("in the future")
    id = write(ann, "2027-03-01", "Today")
    change = Edit.of(writing_of("2027-03-01", "Today"), writing_of("2027-03-02", "Today"))
    expect ann.send(Server.entries.update(id, change)) fails e and e.message.contains("the future")

    ann.send(Server.clock.set_utc_offset(-10 * 60))  // It's still February in Honolulu.
    expect write(ann, "2027-03-01", "Too soon") fails e and e.kind is :invalid
    retitle(ann, id, "Written before the flight")
  })
}

test "nobody else can change an entry, not even an admin" with scenarios {
  play(() => {
    ann = mover("ann", every_month, :living)
    id = write(ann, "2026-09-10", "Photos")
    seen = as_seen(ann, id)
    change = Edit.of(seen.value.writing, writing_of("2026-09-10", "Mine now"))
    for other in [mover("bo", every_month, :living), signed_in("admin")] {
      expect other.send(Server.entries.one(id)) fails e and e.kind is :not_found
      expect other.send(Server.entries.update(id, change)) fails e and e.kind is :not_found
      expect other.send(Server.entries.withdraw(id)) fails e and e.kind is :not_found
      expect other.send(Server.entries.share(seen)) fails e and e.kind is :not_found
      expect other.send(Server.entries.delete(seen)) fails e and e.kind is :not_found
      expect other.send(Server.entries.mine()).is_empty()
    }

    expect ann.send(Server.entries.one(id)) == seen.value
  })
}

test "a screen that's out of date can't share or delete newer words" with scenarios {
  play(() => {
    ann = mover("ann", every_month, :living)
    id = write(ann, "2026-09-10", "Photos", is_shared: false)
    seen = as_seen(ann, id)
    retitle(ann, id, "What I really think")
    expect ann.send(Server.entries.share(seen)) fails e and e.message.contains("changed")
    expect ann.send(Server.entries.delete(seen)) fails e and e.message.contains("changed")
    expect not ann.send(Server.entries.one(id)).is_shared
  })
}
