// Who may see and do what. Queries and mutations get their rows from these functions, and don't
// test the user themselves.
import server/backend { User }
import ./state { Evening, State }

// The user's own evenings, with their ids.
pub fn evenings_of(db: State, user: User) -> List<(Text, Evening)> {
  db.evenings.all_with_key(it => it.host, user.id).to_list()
}
