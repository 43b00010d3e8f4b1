// Planning evenings, and listing them.
import time
import server/backend { Staff, Tx, User }
import ../share/scoring { Stakes }
import ./access
import ./account
import ./state { Evening, State, Title }

// What the host chooses for an evening.
pub data Details { title: Title, date: time.Date, stakes: Stakes }

pub data Summary { key id: Text, details: Details, host: Text }

fn Details.new(evening: Evening) -> Details {
  Details { title: evening.title, date: evening.date, stakes: evening.stakes }
}

// Lists the user's evenings, with the latest first.
export query mine(user: User, db: State) -> List<Summary> {
  summaries = access.evenings_of(db, user).map(((id, evening)) => Summary {
    id,
    details: Details(evening),
    host: account.name_of(db, evening.host_id),
  })

  summaries.sorted_by(summary => summary.details.date).reversed()
}

// Returns the new evening's id.
export mutation plan(_: Staff, edit db: State, edit tx: Tx, details: Details) -> Text {
  id = tx.new_id()
  Details { title, date, stakes } = details
  db.evenings.insert(id, Evening { host_id: tx.user_id, title, date, stakes })
  id
}
