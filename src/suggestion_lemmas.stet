// Steps in the proofs about suggestions. You can skip these: todo_promises.stet says what the
// claims mean.
part of suggestions

// Each entry that could be suggested is here once, in order, and no other is.
spec fn are_all_candidates(db: State, user: User, reader: Progress, near: [Candidate]) -> Bool {
  opaque
  has_each_candidate(db, user, reader, near) and are_in_order(db, user, reader, near)
}

spec fn has_each_candidate(db: State, user: User, reader: Progress, near: [Candidate]) -> Bool {
  (every it in near { is_candidate(db, user, reader, it) })
    and near.all_distinct(it => it.source.id)
    and (every id: Text {
      if is_suggestible(db, user, reader, id) {
        any it in near { it.source.id == id }
      }
    })
}

spec fn are_all_suggested(db: State, user: User, reader: Progress, kept: [Candidate]) -> Bool {
  opaque
  (every it in kept {
    is_candidate(db, user, reader, it) and is_suggested(db, user, reader, it.source.id)
  })
    and kept.size
      == access.all_readable(db, user).count(found => is_suggested(db, user, reader, found.id))
    and (every id: Text {
      if is_suggested(db, user, reader, id) {
        any it in kept { it.source.id == id }
      }
    })
    and are_in_order(db, user, reader, kept)
}

spec fn are_in_order(db: State, user: User, reader: Progress, near: [Candidate]) -> Bool {
  every j in 0..near.size {
    every i in 0..j {
      may_precede(db, user, reader, near[i].source.id, near[j].source.id)
    }
  }
}

spec fn is_among(db: State, user: User, near: [Candidate], gist: Gist) -> Bool {
  any it in near { gist_of_entry(db, user, it.source.id) == gist }
}

spec fn is_candidate(db: State, user: User, reader: Progress, it: Candidate) -> Bool {
  opaque
  access.is_on_timeline(db, user, it.source)
    and is_suggestible(db, user, reader, it.source.id)
    and identical(it.source.entry.writing.deadline, some(it.deadline))
    and todo_promises.is_due(reader, it.deadline.timing, it.due)
    and it.thanks == db.thanks.count_under(it.source.id)
}

spec fn is_unconsidered(db: State, user: User, found: Readable) -> Bool {
  access.is_on_timeline(db, user, found) and db.considered.row((user.id, found.id)) is none
}

proof fn suggestible_entries_are_unconsidered(db: State, user: User, reader: Progress) {
  claim every found in access.all_unconsidered(db, user) { is_unconsidered(db, user, found) }
  claim every id: Text {
    if is_suggestible(db, user, reader, id) {
      any found in access.all_unconsidered(db, user) { found.id == id }
    }
  }
}

proof fn sorting_ranks_them(
  db: State,
  user: User,
  reader: Progress,
  unsorted: [Candidate],
  near: [Candidate],
) {
  require has_each_candidate(db, user, reader, unsorted), is_permutation(near, unsorted)
  require every j in 0..near.size {
    every i in 0..j {
      (near[i].due.date.day_number(), -near[i].thanks, near[i].source.id[..])
        <= (near[j].due.date.day_number(), -near[j].thanks, near[j].source.id[..])
    }
  }

  claim are_all_candidates(db, user, reader, near)

  prove near.all_distinct(it => it.source.id)
  prove every it in near { is_candidate(db, user, reader, it) }
  prove every j in 0..near.size {
    every i in 0..j {
      may_precede(db, user, reader, near[i].source.id, near[j].source.id)
    }
  } by {
    sorted_pair_is_in_order(db, user, reader, near[i], near[j])
  }
}

proof fn sorted_pair_is_in_order(
  db: State,
  user: User,
  reader: Progress,
  a: Candidate,
  b: Candidate,
) {
  require is_candidate(db, user, reader, a), is_candidate(db, user, reader, b)
  require a.source.id != b.source.id
  require (a.due.date.day_number(), -a.thanks, a.source.id[..])
    <= (b.due.date.day_number(), -b.thanks, b.source.id[..])
  claim may_precede(db, user, reader, a.source.id, b.source.id)
}

proof fn known_gists_are_true(db: State, user: User) {
  claim every found in access.all_considered(db, user) {
    if entry_gist(found) returns gist { gist == gist_of_entry(db, user, found.id) }
  }

  claim every it in access.todos_with_advice(db, user) {
    if todo_gist(it) returns gist { gist == todo_promises.gist_of_todo(db, user, it.todo) }
  }
}

proof fn first_is_suggested(
  db: State,
  user: User,
  reader: Progress,
  near: [Candidate],
  at: Int,
  gist: Gist,
) {
  require are_all_candidates(db, user, reader, near), 0 <= at < near.size
  require gist_of_entry(db, user, near[at].source.id) == gist
  claim is_suggested(db, user, reader, near[at].source.id)
    == not (is_known(db, user, gist) or is_among(db, user, near[..at], gist))

  prove every i in 0..near.size {
    may_precede(db, user, reader, near[i].source.id, near[at].source.id) == (i < at)
  }
}

proof fn filter_keeps_the_suggested(
  db: State,
  user: User,
  reader: Progress,
  near: [Candidate],
  kept: [Candidate],
) {
  require are_all_candidates(db, user, reader, near)
  require identical(kept, near.filter(it => is_suggested(db, user, reader, it.source.id)))
  claim are_all_suggested(db, user, reader, kept)

  all = access.all_readable(db, user).filter(found => is_suggested(db, user, reader, found.id))
  prove are_in_order(db, user, reader, kept)
  prove every id: Text {
    if is_suggested(db, user, reader, id) {
      (any it in kept { it.source.id == id }) and any found in all { found.id == id }
    }
  }

  pigeonhole(kept, it => it.source.id, all.map(found => found.id))
  pigeonhole(all, found => found.id, kept.map(it => it.source.id))
}

proof fn one_copy_is_suggested(db: State, user: User, reader: Progress, near: [Candidate]) {
  require are_all_candidates(db, user, reader, near)
  require every it in near { gist_of_entry(db, user, it.source.id) is not none }
  claim todo_promises.loses_no_deadline(db, user, reader)

  prove every it in near {
    gist_of_entry(db, user, it.source.id) is some(gist)
      and (is_known(db, user, gist) or any shown: Text {
        is_suggested(db, user, reader, shown) and gist_of_entry(db, user, shown) == gist
      })
  } by {
    if gist_of_entry(db, user, it.source.id) is some(gist)
        and near.find_where(other => gist_of_entry(db, user, other.source.id) == gist) is some(at) {
      first_is_suggested(db, user, reader, near, at, gist)
    }
  }
}

// What's sent says the same as what's saved, so the rules about the one apply to the other.
proof fn sent_gists_are_true(db: State, user: User, reader: Progress, count: Int, sent: Suggested) {
  require are_first_suggestions(db, user, reader, count, sent)
  claim every it in sent.first {
    is_suggested(db, user, reader, it.entry_id)
      and gist_of_entry(db, user, it.entry_id) == gist_of(it.deadline.task, it.deadline.timing)
  }

  claim every j in 0..sent.first.size {
    every i in 0..j {
      gist_of_entry(db, user, sent.first[i].entry_id)
        != gist_of_entry(db, user, sent.first[j].entry_id)
    }
  }

  claim every it in sent.first {
    gist_of(it.deadline.task, it.deadline.timing) is some(gist) and not is_known(db, user, gist)
  }
}

proof fn listed_gists_are_true(db: State, user: User, reader: Progress, list: [ShownTodo]) {
  require todo_promises.is_whole_list(db, user, reader, list)
  claim every listed in list {
    any todo in access.list_of(db, user.id) {
      todo_promises.gist_of_todo(db, user, todo) == gist_of_listed(listed)
    }
  }

  prove every listed in list {
    every todo in access.list_of(db, user.id) {
      if todo_promises.shows(db, user, reader, listed, todo) {
        todo_promises.gist_of_todo(db, user, todo) == gist_of_listed(listed)
      }
    }
  }
}
