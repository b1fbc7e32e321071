// Finding entries by what someone typed.
import text_search
import ./access { Readable }
import ./account
import ./state { State }

// In bytes. The rest is ignored, so that a pasted book can't keep the server busy.
const longest_search = 200

// Whether each typed word is in the entry, its deadline's task, its writer's name or their route.
// Case and accents don't matter.
pub fn matches(db: State, found: Readable, typed: Str) -> Bool {
  wanted = typed.first_bytes(longest_search)
  if wanted.is_blank() { return true }

  (writing, writer) = (found.entry.writing, account.name_of(db, found.writer_id))
  (task, route) = (writing.deadline?.task else "", found.diary.profile.route())
  text = text_search.fold("{writing.title} {writing.body} {task} {writer} {route}")
  text_search.fold(wanted).words().list().all(word => text.contains(word))
}
