import calls { Edit, Seen }
import server/access_test { Customer }
import server/scenarios { anonymous, TestClient }
import server/two_worlds
import ../share/profile { Profile }
import ../share/writing { Writing }
import ./account
import ./diary { Details }
import ./entries { Rewrite }
import ./main { play }
import ./movers
import ./people
import ./responses
import ./roles { Role }
import ./suggestions
import ./todos { Plan }
import ./support/accounts { id_of, invited, joined, signed_in }
import ./support/diaries { as_seen, editing, mark, revise, set_dates, write }
import ./support/fixtures { write_fingerprints }
import ./support/lists { add_to_list, ticking, todos_of, write_todo }
import ./support/samples {
  after_applying, day, days, every_month, journey_of, sample_deadline, sample_profile, writing_of,
}

// This fails if a user can see or change what's another's, or use what's only for coordinators. It
// finds each export by itself.
test "each route keeps users apart" with scenarios {
  set_time_limit(10m)
  access_test.run(play, set_up_users, [
    :shared("/_calls/account/join"),
    :shared("/_calls/reset/*"),

    // These are about shared entries and their writers. The tests below check what they keep back.
    :shared("/_calls/movers/*"),
    :shared_input("/_calls/single_entry/open", "id"),
    :shared_input("/_calls/suggestions/dismiss", "entry_id"),
    :shared_reply("/_calls/suggestions/first"),
    :shared_reply("/_calls/timeline/*"),
    :shared_reply("/_calls/today/*"),
    :shared_input("/_calls/responses/*", "id"),
    :shared_input("/_calls/todos/add", "entry_id"),
  ])
}

// For someone who is `active`, a deadline this long after applying is due today.
const days_since_applying = 181

// ## Secrets
// Each of these plays a scene twice, changing only a secret, and fails if any route then sends an
// outsider something different.

test "nobody can tell what a withdrawn entry says, not even a coordinator" with scenarios {
  set_time_limit(10m)
  two_worlds.run(play, worlds => {
    (ann, cy, admin) = (active(joined("ann")), active(invited("cy").0), active(signed_in("admin")))
    id = write(ann, "Photos", "2026-09-10")
    ann.send(Server.entries.withdraw(id))
    _ = worlds.secretly_either(
      owner: ann,
      outsiders: [cy, admin, anonymous()],
      () => ann.post_call(rewriting(id, "2026-09-11", "Homesick")),
      () => ann.post_call(rewriting(id, "2027-02-20", "Happy")),
    )
  })
}

test "nobody can tell whether a mover has a private entry" with scenarios {
  set_time_limit(10m)
  two_worlds.run(play, worlds => {
    (ann, cy, admin) = (invited("ann").0, active(invited("cy").0), active(signed_in("admin")))
    set_dates(ann, every_month, :waiting)
    seen = as_seen(ann, write(ann, "Photos", "2026-09-10", is_shared: false))
    _ = worlds.secretly(
      owner: ann,
      outsiders: [cy, admin, anonymous()],
      () => ann.post_call(Server.entries.delete(seen)),
    )
  })
}

test "no other mover can tell what an outdated entry says" with scenarios {
  set_time_limit(10m)
  two_worlds.run(play, worlds => {
    (ann, cy) = (active(invited("ann").0), active(invited("cy").0))
    id = write(ann, "Photos", "2026-09-10")
    mark(signed_in("admin"), id)
    _ = worlds.secretly_either(
      owner: ann,
      outsiders: [cy, anonymous()],
      () => ann.post_call(rewriting(id, "2026-09-11", "Fees")),
      () => ann.post_call(rewriting(id, "2027-02-20", "Forms")),
    )
  })
}

test "nobody can tell the dates of a mover who shares no entries" with scenarios {
  set_time_limit(10m)
  two_worlds.run(play, worlds => {
    (ann, cy, admin) = (joined("ann"), active(invited("cy").0), active(signed_in("admin")))
    set_dates(ann, every_month, :waiting)
    _ = write(ann, "Photos", "2026-09-10", is_shared: false)
    was = ann.send(Server.diary.mine())
    now = Details {
      profile: sample_profile(),
      dates: days(every_month.replace("-01", "-02")),
      stage: :living,
    }

    _ = worlds.secretly(
      owner: ann,
      outsiders: [cy, admin, anonymous()],
      () => ann.post_call(Server.diary.save(Edit.of(was, now))),
    )
  })
}

test "a writer can't tell that their entry has been reported, whatever their role" with scenarios {
  set_time_limit(10m)
  role = each(Role.all)
  two_worlds.run(play, worlds => {
    (ann, cy) = (active(invited("ann", role).0), active(invited("cy").0))
    id = write(ann, "Photos", "2026-09-10")

    // This teaches the test how staff make these calls.
    if role is not :mover {
      ann.send(Server.people.invite("Di", "di@example.com", :mover))
      ann.send(Server.people.withdraw(id_of(ann, "di")))
    }

    _ = worlds.secretly(
      owner: cy,
      outsiders: [ann, anonymous()],
      () => cy.post_call(Server.responses.report(id, "That's wrong.")),
    )
  })
}

test "no other reader can tell that an entry has been reported" with scenarios {
  set_time_limit(10m)
  two_worlds.run(play, worlds => {
    (ann, bo, cy) = (active(invited("ann").0), active(invited("bo").0), active(invited("cy").0))
    id = write(ann, "Photos", "2026-10-11")
    _ = worlds.secretly(
      owner: cy,
      outsiders: [bo],
      () => cy.post_call(Server.responses.report(id, "That's wrong.")),
    )
  })
}

test "nobody can tell what's on a mover's list, or what they've added or dismissed" with scenarios {
  set_time_limit(10m)
  two_worlds.run(play, worlds => {
    (ann, cy, admin) = (active(joined("ann")), active(invited("cy").0), active(signed_in("admin")))
    bo = active(invited("bo").0)
    deadline = sample_deadline("Give biometrics", days_since_applying)
    (added, dismissed) =
      (write(ann, "Fingerprints", deadline: deadline), write(ann, "Photos", deadline: deadline))
    _ = worlds.secretly(owner: cy, outsiders: [ann, bo, admin, anonymous()], () => {
      add_to_list(cy, added)
      for todo in todos_of(cy) { cy.send(ticking(todo)) }
      _ = write_todo(cy, "Sell the car", 30)
      cy.post_call(Server.suggestions.dismiss(dismissed))
    })
  })
}

test "a to-do gives away nothing of an entry that has left the timeline" with scenarios {
  set_time_limit(10m)
  is_marked = each(false, true)
  two_worlds.run(play, worlds => {
    (ann, cy) = (active(invited("ann").0), active(invited("cy").0))
    id = write(
      ann,
      "Fingerprints",
      deadline: sample_deadline("Give biometrics", days_since_applying),
    )
    add_to_list(cy, id)
    for todo in todos_of(cy) { cy.send(ticking(todo)) }
    if is_marked { mark(signed_in("admin"), id) } else { ann.send(Server.entries.withdraw(id)) }
    seen = as_seen(ann, id)
    was = seen.value.writing
    now = Writing {
      ..was,
      title: "Photos",
      deadline: sample_deadline("Smile", days_since_applying + 1),
    }

    _ = worlds.secretly_either(
      owner: ann,
      outsiders: [cy],
      () => ann.post_call(editing(id, true, was, now)),
      () => ann.post_call(Server.entries.delete(seen)),
    )
  })
}

test "suggestions don't give away what a dismissed entry says once it's hidden" with scenarios {
  set_time_limit(10m)
  two_worlds.run(play, worlds => {
    (ann, cy) = (active(invited("ann").0), active(invited("cy").0))
    (first, second) = (
      sample_deadline("Give biometrics", days_since_applying),
      sample_deadline("Smile", days_since_applying),
    )
    id = write(ann, "Fingerprints", deadline: first)
    for deadline in [copy first, copy second] { _ = write(ann, "The same", deadline: deadline) }
    cy.send(Server.suggestions.dismiss(id))
    ann.send(Server.entries.withdraw(id))
    seen = as_seen(ann, id)
    change =
      editing(id, false, seen.value.writing, Writing { ..seen.value.writing, deadline: second })
    _ = worlds.secretly_either(
      owner: ann,
      outsiders: [cy],
      () => ann.post_call(change),
      () => ann.post_call(Server.entries.delete(seen)),
    )
  })
}

test "only coordinators can tell what a mover's email address is" with scenarios {
  set_time_limit(10m)
  two_worlds.run(play, worlds => {
    (admin, bo) = (active(signed_in("admin")), active(invited("bo").0))
    _ = worlds.secretly_either(
      owner: admin,
      outsiders: [bo, anonymous()],
      () => admin.post_call(Server.people.invite("Ann", "ann@example.com", :mover)),
      () => admin.post_call(Server.people.invite("Ann", "amy@example.com", :mover)),
    )
  })
}

// Has someone start a diary and use it, so that the tests learn how to make those calls.
fn active(who: TestClient, origin: Str = "Lagos") -> TestClient {
  set_dates(who, every_month, :waiting, profile: Profile { ..sample_profile(), origin })
  who.send(Server.diary.reach(Seen.of(journey_of(every_month, :waiting)), day("2026-10-01")))
  _ = write(who, "Packing", "2026-10-10")
  name = who.send(Server.account.my_name())
  _ = who.send(Server.account.rename(Edit.of(name, "{name} Roy")))
  plan = Plan { task: "Pack, says {name}", timing: after_applying(30) }
  _ = who.send(
    Server.todos.update(
      write_todo(who, plan.task, 30),
      Edit.of(plan, Plan { ..plan, timing: after_applying(20) }),
    )
  )
  gone = write_fingerprints(who)
  add_to_list(who, gone)
  who.send(Server.entries.delete(as_seen(who, gone)))
  for todo in todos_of(who).filter(it => it.about is :unavailable) {
    who.send(Server.todos.make_own(todo.id, "Call the visa office"))
  }

  copy who
}

// Leaves the reader with a to-do that has taken a new date, and one whose advice has gone.
fn follow_advice(reader: TestClient, writer: TestClient) {
  (changed, gone) = (write_fingerprints(writer), write_fingerprints(writer))
  for id in [copy changed, copy gone] { add_to_list(reader, id) }
  revise(writer, changed, it => { it.deadline = sample_deadline("Book biometrics", 5) })
  for todo in todos_of(reader)
      .filter(it => it.about is :advice(advice) and advice.entry_id == changed) {
    reader.send(Server.todos.take_new_date(todo.id, Seen.of(after_applying(5))))
  }

  revise(writer, gone, it => { it.deadline = none })
}

fn rewriting(id: Text, date: Str, title: Str) -> calls.ExportCall<Rewrite> {
  editing(id, true, writing_of("2026-09-10", "Photos"), writing_of(date, title))
}

// ## The access test's users

// List what a lower role may use after `except`, so that a route that's added later is refused too.
const only_for_admins = """
  /_calls/people/* except /_calls/people/list /_calls/people/invite /_calls/people/withdraw
  /_calls/people/set_disabled
  """

// This is called for each of two users, on one server. If the test can't make an export work, it
// prints a line to add here, and a release waits for that.
fn set_up_users(name: Str) -> Customer {
  (user, signed_out, admin) = (joined(name), joined("old-{name}"), signed_in("admin"))
  expect signed_out.post("/_calls/sign_out", "").status() == 204
  ((clerk, _), (leaver, leaver_id)) =
    (invited("clerk-{name}", :coordinator), invited("left-{name}", :coordinator))
  for who in [copy user, copy leaver] {
    _ = write(active(who, origin: name), "A secret of {name}", "2026-09-10", is_shared: false)
  }

  stamped = Edit.of(
    Rewrite { writing: writing_of("2026-09-12", "Fees") },
    Rewrite { writing: writing_of("2026-09-12", "New fees"), private_stamp: 7 },
  )
  _ = user.send(Server.entries.update(write(user, "Fees", "2026-09-12"), Seen.of(true), 7, stamped))

  shared_id = write(leaver, "Photos", "2026-09-11")
  user.send(Server.responses.set_helped(shared_id, true))
  user.send(Server.suggestions.dismiss(shared_id))
  user.send(Server.responses.report(shared_id, "Wrong, says {name}"))
  _ = user.send(Server.movers.story(leaver_id))
  follow_advice(user, leaver)
  _ = write(leaver, "Fees", deadline: sample_deadline("Pay, says {name}", days_since_applying))

  Customer {
    people: [user],
    staff: [copy admin, copy clerk],  // They may see every user's data.
    staff_only: ["/_calls/people/*", "/_calls/review/*", "/_calls/review_list/*"],
    refused: [(signed_out, "/_calls/account/my_name"), (clerk, only_for_admins)],
    leavers: [(leaver, admin.new_call(Server.people.set_disabled(leaver_id, true)))],
  }
}
