// The server's routes.
import server/backend
import server/http
import server/verbs { Verbs }
import ./account
import ./account_mail
import ./answers
import ./board
import ./budget
import ./closing
import ./decisions
import ./history
import ./household_list
import ./household_page
import ./households
import ./notices
import ./offer_page
import ./offers
import ./outlook
import ./people
import ./photos
import ./reset
import ./resizing
import ./rooms
import ./shelter
import ./stays
import ./state { database }

pub fn config() -> http.Config {
  http.Config {
    logged_params: ["id"],  // The log shows each mutation's id, so it mustn't be a secret.
  }
}

// A file's add_routes serves its queries and mutations.
pub fn add(edit router: backend.Router) {
  account.add_routes(edit router)
  answers.add_routes(edit router)
  board.add_routes(edit router)
  budget.add_routes(edit router)
  closing.add_routes(edit router)
  decisions.add_routes(edit router)
  history.add_routes(edit router)
  household_list.add_routes(edit router)
  household_page.add_routes(edit router)
  households.add_routes(edit router)
  offer_page.add_routes(edit router)
  offers.add_routes(edit router)
  outlook.add_routes(edit router)
  people.add_routes(edit router)
  photos.add_routes(edit router)
  reset.add_routes(edit router)
  resizing.add_routes(edit router)
  rooms.add_routes(edit router)
  shelter.add_routes(edit router)
  stays.add_routes(edit router)
  router.stream("GET /photos/:number/:id", photos.send)
  backend.add_sign_out(edit router, database)
  router.background(() => account_mail.send_codes(database))
  router.background(() => account_mail.send_links(database))
  router.background(() => notices.send_all())
}

// Says who sent each request.
pub fn identify(request: backend.Credentials) -> backend.Identity {
  backend.identify(request, database.members())
}
