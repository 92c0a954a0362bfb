// The server's routes.
import server/backend
import server/http
import ./account
import ./account_mail
import ./comments
import ./desk
import ./going_back
import ./holding
import ./moderation
import ./notes
import ./offers
import ./oversight
import ./overview
import ./people
import ./replies
import ./reset
import ./scenes
import ./state { database }
import ./takedowns
import ./weeks
import ./writing

// To keep one user from filling the server, add `calls_per_tenant` (`stet doc OVERLOAD`).
pub fn config() -> http.Config {
  http.Config {
    logged_params: ["id"],  // The log shows each mutation's id, so it mustn't be a secret.
  }
}

// A file's add_routes serves its queries and mutations.
pub fn add(edit router: backend.Router) {
  account.add_routes(edit router)
  comments.add_routes(edit router)
  desk.add_routes(edit router)
  going_back.add_routes(edit router)
  holding.add_routes(edit router)
  moderation.add_routes(edit router)
  notes.add_routes(edit router)
  offers.add_routes(edit router)
  oversight.add_routes(edit router)
  overview.add_routes(edit router)
  people.add_routes(edit router)
  replies.add_routes(edit router)
  reset.add_routes(edit router)
  scenes.add_routes(edit router)
  takedowns.add_routes(edit router)
  weeks.add_routes(edit router)
  writing.add_routes(edit router)
  backend.add_sign_out(edit router, database)
  router.background(() => account_mail.send_links(database))
}

// Says who sent each request.
pub fn identify(request: backend.Credentials) -> backend.Identity {
  backend.identify(request, database.members())
}
