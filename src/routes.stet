// The server's routes.
import server/backend
import server/http
import ./account
import ./account_mail
import ./cellar
import ./evenings
import ./flight
import ./guessing
import ./guests
import ./people
import ./places
import ./planting
import ./reset
import ./results
import ./room
import ./seat_keys
import ./seat_names
import ./seats
import ./serving
import ./standings
import ./state { database }

pub fn config() -> http.Config {
  http.Config {
    logged_params: ["id", "evening_id"],  // The log shows these, so they mustn't be secrets.
  }
}

// A file's add_routes serves its queries and mutations.
pub fn add(edit router: backend.Router) {
  account.add_routes(edit router)
  cellar.add_routes(edit router)
  evenings.add_routes(edit router)
  flight.add_routes(edit router)
  guessing.add_routes(edit router)
  guests.add_routes(edit router)
  people.add_routes(edit router)
  places.add_routes(edit router)
  planting.add_routes(edit router)
  reset.add_routes(edit router)
  results.add_routes(edit router)
  room.add_routes(edit router)
  seat_keys.add_routes(edit router)
  seat_names.add_routes(edit router)
  seats.add_routes(edit router)
  serving.add_routes(edit router)
  standings.add_routes(edit router)
  backend.add_sign_out(edit router, database)
  router.background(() => account_mail.send_codes(database))
  router.background(() => account_mail.send_links(database))
}

// Says who sent each request.
pub fn identify(request: backend.Credentials) -> backend.Identity {
  backend.identify(request, database.members())
}
