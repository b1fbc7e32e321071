// Several people act on one entry at once, each from a screen that was drawn beforehand. A
// simulation only gets through about ten orders for each case, so these tests have many cases.
import tasks
import server/scenarios { Call, stored_rows, TestClient }
import ./entries
import ./main { play }
import ./responses
import ./review
import ./support/accounts { signed_in }
import ./support/diaries { as_seen, case_seen_by, editing, timeline_for, write }
import ./support/fixtures { ann_cy_kim_and_fees }
import ./support/samples { writing_of }

type Act = delete | withdraw | rewrite | mark | clear | thank | report
type Acts = List<Act> where it.size <= 5

data People { writer: TestClient, reader: TestClient, coordinator: TestClient, admin: TestClient }

fn People.gather() -> (People, Text) {
  (writer, reader, coordinator, id) = ann_cy_kim_and_fees()
  (People { writer, reader, coordinator, admin: signed_in("admin") }, id)
}

fn People.prepare(self, act: Act, id: Text) -> Call {
  match act {
    :delete => @writer.new_call(Server.entries.delete(as_seen(@writer, id)))
    :withdraw => @writer.new_call(Server.entries.withdraw(id))
    :rewrite => {
      (was, now) = (writing_of("2026-01-27", "Fees"), writing_of("2026-01-27", "New fees"))
      @writer.new_call(editing(id, true, was, now))
    }
    :mark =>
      @coordinator.new_call(Server.review.mark_outdated(case_seen_by(@coordinator, id), "Old."))
    :clear => @admin.new_call(Server.review.mark_current(case_seen_by(@admin, id)))
    :thank => @reader.new_call(Server.responses.set_helped(id, true))
    :report => @reader.new_call(Server.responses.report(id, "Old."))
  }
}

// Every way to pick `count` of these, one after another.
fn orders_of<T: Copy + Owned>(items: [T], count: Int) -> List<List<T>> {
  var orders = List<List<T>>()
  if count == 0 { return [[]] }
  for i, first in items {
    for rest in orders_of(items[..i] + items[i + 1..], count - 1) {
      orders.push([copy first] + rest)
    }
  }

  orders
}

// ## A model of one entry

data Model {
  exists: Bool = true,
  is_shared: Bool = true,
  is_rewritten: Bool = false,
  is_marked: Bool = false,
  is_thanked: Bool = false,
  is_reported: Bool = false,
}

const deleted = Model { exists: false, is_shared: false }

// Returns the reply's status: 404 if they can't see the entry, and 400 if their screen is stale.
fn Model.apply(edit self, act: Act) -> Int {
  if not @exists { return 404 }
  if act is :mark | :clear | :thank | :report and not @is_shared { return 404 }
  if act is :thank | :report and @is_marked { return 404 }
  if act is :delete | :rewrite | :mark | :clear and @is_rewritten { return 400 }
  if act is :delete and not @is_shared { return 400 }
  if act is :mark | :clear and (@is_marked or @is_reported) { return 400 }

  match act {
    :delete => self = deleted
    :withdraw => @is_shared = false
    :rewrite => @is_rewritten = true
    :mark => @is_marked = true
    :clear => {}
    :thank => @is_thanked = true
    :report => @is_reported = true
  }

  200
}

fn People.observe(self) -> Model {
  listed = @writer.send(Server.entries.mine()).first() else return deleted
  Model {
    is_shared: listed.entry.is_shared,
    is_rewritten: listed.entry.writing.title == "New fees",
    is_marked: listed.outdated is not none,
    is_thanked: listed.thanks > 0,
    is_reported: not stored_rows("reports").is_empty(),
  }
}

fn explains(order: [(Act, Int)], ending: Model) -> Bool {
  var model = Model {}
  for (act, status) in order {
    if model.apply(act) != status { return false }
  }

  model == ending
}

// ## Tests

// Changes take effect one at a time, so these are all the ways that four can race.
test "any four acts give the model's answers, in each of their 840 orders" with scenarios {
  set_time_limit(2m)
  first = each(Act.all)
  play(() => {
    (people, first_id) = People.gather()
    people.writer.send(Server.entries.delete(as_seen(people.writer, first_id)))
    for acts in orders_of(Act.all, 4).filter(order => order[0] == first) {
      id = write(people.writer, "Fees", "2026-01-27")
      var model = Model {}
      for i, call in acts.map(act => people.prepare(act, id)) {
        expect call.send().status() == model.apply(acts[i])
      }

      expect people.observe() == model
      if model.exists {
        people.writer.send(Server.entries.delete(as_seen(people.writer, id)))
      }
    }
  })
}

test "acts that race have the effect of taking turns" (acts: Acts) with scenarios {
  play(() => {
    (people, id) = People.gather()
    racing = acts.map(act => (act, people.prepare(act, id)))
    answers =
      simulate(only: [], () => tasks.map(racing, ((act, call)) => (act, call.send().status())))
    ending = people.observe()
    expect orders_of(answers, answers.size).any(order => explains(order, ending))
    expect timeline_for(people.reader).is_empty() == (not ending.is_shared or ending.is_marked)
  })
}

test "of two coordinators who decide at once, one is told to look again" with scenarios {
  acts = each(orders_of([Act.mark, :clear], 2))
  head_start = each(0ms, 1ms, 2ms, 5ms, 10ms)
  play(() => {
    (people, id) = People.gather()
    people.reader.send(Server.responses.report(id, "I paid more."))
    racing = acts.map(act => people.prepare(act, id))
    statuses = simulate(only: [], () => tasks.map_index(2, i => {
      _ = tasks.sleep(head_start * i)
      racing[i].send().status()
    }))

    expect statuses.sorted() == [200, 400]
    was_marked = (acts[0] is :mark) == (statuses[0] == 200)
    expect timeline_for(people.reader).is_empty() == was_marked
  })
}

test "a deletion that races with a mark, thanks and a report leaves nothing" with scenarios {
  acts = each(orders_of([Act.delete, :mark, :thank, :report], 4))
  play(() => {
    (people, id) = People.gather()
    racing = acts.map(act => (act, people.prepare(act, id)))
    answers =
      simulate(only: [], () => tasks.map(racing, ((act, call)) => (act, call.send().status())))
    expect answers.has((Act.delete, 200))
    expect orders_of(answers, 4).any(order => explains(order, deleted))
    expect ["entries", "marks", "thanks", "reports"].all(name => stored_rows(name).is_empty())
  })
}
