// The server's routes.
import server/backend
import server/http
import ./account
import ./account_mail
import ./clock
import ./diary
import ./entries
import ./movers
import ./people
import ./reset
import ./responses
import ./review
import ./review_list
import ./single_entry
import ./state { database }
import ./suggestions
import ./timeline
import ./today
import ./todo_list
import ./todos

pub fn config() -> http.Config {
  http.Config {
    logged_params: ["id"],  // The log shows each mutation's id, so it mustn't be a secret.
  }
}

// A file's add_routes serves its queries and mutations.
pub fn add(edit router: backend.Router) {
  account.add_routes(edit router)
  clock.add_routes(edit router)
  diary.add_routes(edit router)
  entries.add_routes(edit router)
  movers.add_routes(edit router)
  people.add_routes(edit router)
  reset.add_routes(edit router)
  responses.add_routes(edit router)
  review.add_routes(edit router)
  review_list.add_routes(edit router)
  single_entry.add_routes(edit router)
  suggestions.add_routes(edit router)
  timeline.add_routes(edit router)
  today.add_routes(edit router)
  todo_list.add_routes(edit router)
  todos.add_routes(edit router)
  backend.add_sign_out(edit router, database)
  router.background(() => account_mail.send_codes())
  router.background(() => account_mail.send_links())
}

// Says who sent each request.
pub fn identify(request: backend.Credentials) -> backend.Identity {
  backend.identify(request, database.members())
}
